// Reading age bands from a field.
import widgets/toasts
import ../rules/ages { Bands, read_bands }

// If the text isn't a list of bands, the person is told why.
pub fn typed_bands(text: Str) -> Bands? {
  read_bands(text) catch error {
    message = match error {
      :unreadable(part) => "“{part}” isn't an age band. Write whole years, as in 0-4, 5-17, 18+."
      :overlapping(a, b) =>
        "{a.label()} and {b.label()} share an age. Each age can be in only one band."
    }

    toasts.show(message, kind: :error, duration: 10s)
    return none
  }
}
