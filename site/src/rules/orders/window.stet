// Keeps the lowest of the last few values in a series, without looking through them each time.

// From `first` on, `values` has each one that's lower than all those after it, and `places` has
// where it came in the series.
pub type Window<T> {
  width: Size,
  added: Size = 0,
  first: Size = 0,
  values: List<T> = [],
  places: List<Size> = [],
}

pub fn Window.new(width: Size) -> Window<T> { Window { width } }

// Adds a value, and returns the lowest of the last `width`.
pub fn Window.slide<T: Ordered + Copy + Owned>(edit self, value: T) -> T {
  while @values.size > @first and value <= @values[@values.size - 1] {
    _ = @values.pop()
    _ = @places.pop()
  }

  @values.push(value)
  @places.push(@added)
  @added += 1
  if @places[@first] < @added - @width { @first += 1 }
  @values[@first]
}

type Width = Int where 1 <= it <= 5

test "it agrees with looking through the last few" (values: List<u8>, width: Width) {
  var window = Window<u8>(width)
  for i, value in values {
    expect window.slide(value) == values[max(0, i + 1 - width)..=i].min()
  }
}
