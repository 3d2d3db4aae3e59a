// The marker that fills thickness.csv's empty cells, for tools that can't read those.
import ./outcome { Outcome }
import ./survey { Delay }
import ./thickness { Speed }

// It's kept as text, so that it's written just as it was given.
pub type Marker = Text
  where it == "NaN" or is_number(it), "has to be NaN or a plain number, such as -9999",
    not could_be_thickness(it), "can't be from 0 to 5033164.2, since that could be a thickness"

fn is_digits(text: Str) -> Bool {
  not text.is_empty() and text.bytes.all(byte => byte.is_digit())
}

fn is_number(text: Str) -> Bool {
  (whole, fraction) = text.trim_prefix("-").cut('.')
  is_digits(whole) and (fraction.map(digits => is_digits(digits)) else true)
}

// Tools read a cell as a float, so to them "-0" is no ice, just as "0.00" is.
fn could_be_thickness(text: Str) -> Bool {
  text.to_float() is some(meters) and 0 <= meters <= F64(thickness.greatest.units) / 100
}

// A tool never reads a marker as zero, or as a thickness that some sample could have.
pub proof fn marker_is_no_thickness(marker: Marker, delay: Delay, outcome: Outcome, speed: Speed) {
  claim if marker.to_float() is some(number) {
    number != 0
      and if thickness.of(delay, outcome, speed) is :measured(meters) {
        number != F64(meters.units) / 100
      }
  }
}
