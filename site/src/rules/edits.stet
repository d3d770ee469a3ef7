// Another tab may change something while its dialog is open, so a save goes field by field.

// Returns what a field holds after a save. `opened` is what it held when the dialog opened.
pub fn merged<T: Equal + Copy>(current: T, opened: T, entered: T) -> T {
  if entered == opened { current } else { entered }
}
