test tally_text {
  205 => "205 of 200"
  7   => "7 of 200"
  -3  => "0 of 200"
}
