test number_in {
  "7"          => 7
  "0"          => none
  "-1"         => none
  "4294967296" => none
  "ewe"        => none
}

test name_of {
  1  => "Stubborn Moor"
  12 => "Stubborn Bottom"
}

test after {
  1             => 2
  4_294_967_295 => 1
}
