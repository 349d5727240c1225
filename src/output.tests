test "every frame's name is known as an earlier run's" (number: Size) {
  expect is_output_name(frame_name(number))
}

test is_output_name {
  "best.ppm"           => true
  "water.csv"          => true
  "frame-0000.ppm"     => true
  "frame-10368000.ppm" => true
  "frame-999.ppm"      => false
  "frame-00001.ppm"    => false
  "frame--001.ppm"     => false
  "frame-+001.ppm"     => false
  "frame-00a0.ppm"     => false
  "my-frame-0000.ppm"  => false
  "frame-0000.ppm.bak" => false
  "best.ppm.bak"       => false
  "my-water.csv"       => false
}
