// Lengths on the table, put into words.
import ./pendulum { mm_per_unit }

pub fn describe(length: F64) -> Text {
  mm = length * mm_per_unit
  if mm >= 9.95 { return "{figure(mm / 10.0)} cm" }
  if mm >= 0.995 { "{figure(mm)} mm" } else { "{figure(mm * 1000.0)} µm" }
}

fn figure(amount: F64) -> Text {
  amount.to_fixed(if amount >= 9.95 { 0 } else { 1 })
}

// Something of about this length.
pub fn likeness(length: F64) -> Str {
  nanometers = (length * mm_per_unit * 1e6).to_int_clamped()
  thing_of(nanometers)
}

table thing_of(nanometers: Int) -> Literal {
  0..=899           => "a wave of light"
  900..=4_499       => "a bacterium"
  4_500..=11_999    => "a red blood cell"
  12_000..=39_999   => "a grain of pollen"
  40_000..=139_999  => "a hair’s breadth"
  140_000..=799_999 => "a grain of sand"
  else              => "a pinhead"
}

expect [4.8, 0.6, 0.015, 0.00024, 0.0000037].map(describe)
  == ["48 cm", "6.0 cm", "1.5 mm", "24 µm", "0.4 µm"]

expect likeness(0.0007) == "a hair’s breadth" and likeness(0.000005) == "a wave of light"
