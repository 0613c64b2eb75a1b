// An adjustment is named from 500 millionths up, so the one that's named never shows as 0.0.
test points {
  0          => "0.0"
  499        => "0.0"
  -499       => "0.0"
  500        => "+0.1"
  -500       => "-0.1"
  -1_000_000 => "-100.0"
}
