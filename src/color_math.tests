// Says how colors look, and how far apart they are.
import extra/tui { Color }

// The red, green and blue of a true color, or of one of xterm's last 240.
fn channels(color: Color) -> (Int, Int, Int) {
  levels = [0, 95, 135, 175, 215, 255]
  match color {
    :rgb(red, green, blue) => (red, green, blue)
    :numbered(number) if number >= 232 => {
      grey = 8 + 10 * (Int(number) - 232)
      (grey, grey, grey)
    }
    :numbered(number) if number >= 16 => {
      place = Int(number) - 16
      (levels[place / 36], levels[place / 6 % 6], levels[place % 6])
    }
    else => panic("{color} is up to the terminal")
  }
}

// How pale a color looks, by the weights of Rec. 709.
pub fn paleness(color: Color) -> Int {
  (red, green, blue) = channels(color)
  2126 * red + 7152 * green + 722 * blue
}

pub fn is_green_or_olive(color: Color) -> Bool {
  (red, green, blue) = channels(color)
  green >= red and green >= blue + 80
}

// They're at least two of the 256 colors' steps apart.
pub fn are_plainly_different(a: Color, b: Color) -> Bool {
  (first, second) = (channels(a), channels(b))
  (first.0 - second.0).abs() + (first.1 - second.1).abs() + (first.2 - second.2).abs() >= 80
}
