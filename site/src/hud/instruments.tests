test tally_text {
  205, :open     => "205 of 200"
  7, :open       => "7 of 200"
  -3, :open      => "0 of 200"
  243, :swinging => "243 of 200"
  243, :shut     => "243 of 200, shut"
  -3, :shut      => "0 of 200, shut"
}
