// A slow model of where a scheme puts each file, which shares no code with schemes.stet.
import time
import ./schemes { Scheme }

// A misfit has no number.
pub data File { serial: Int?, date: time.Date? }

fn in_levels(label: Str) -> Text {
  if label.size > 3 { "{label.first_bytes(label.size - 2)}/{label.last_bytes(2)}" } else { label }
}

// The folder that a scheme's title describes, worked out on the text of the number or the date.
pub fn folder_of(scheme: Scheme, file: File) -> Text {
  serial = file.serial else return "other"
  match scheme {
    :prefix(skip, width) => in_levels(serial.zero_pad(skip + width)[skip..skip + width])
    :suffix(width) => in_levels(serial.zero_pad(width).last_bytes(width))
    :remainder(divisor) => in_levels((serial % divisor).zero_pad("{divisor - 1}".size))
    :date(period) => {
      date = file.date else return "other"
      if date.year > 2069 { return "other" }
      width = match period {
        :year => 4
        :month => 7
        :day => 10
      }

      "{date}".first_bytes(width).replace("-", "/")
    }
  }
}

pub fn moved(scheme: Scheme, files: [File]) -> Map<Text, Int> {
  var folders = Map<Text, Int>()
  for file in files { folders.increment(folder_of(scheme, file)) }
  folders
}
