test in_meters {
  0   => "0.0 m"
  7   => "0.7 m"
  188 => "18.8 m"
}

test in_seconds {
  2      => "0.002 s"
  7080   => "7.080 s"
  12_000 => "12.000 s"
}
