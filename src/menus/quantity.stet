// Exact decimals of any length. An amount inside a sauce is a product of recipe amounts, and
// rounding it could pass a menu that's over a limit, or rule out one that's just on it.
import big { Nat }

// The value is digits / 10^places, with as few places as possible.
pub type Quantity { digits: Nat, pub readonly places: Size }

pub Quantity is Equal

pub Quantity is Shown {
  fn text(self) -> Text {
    padded = @digits.decimal().pad_start(@places + 1, '0')
    point = padded.size - @places
    if @places == 0 { padded } else { "{padded[..point]}.{padded[point..]}" }
  }
}

fn shortest(take digits: Nat, places: Size) -> Quantity {
  var quantity = Quantity { digits, places }
  while quantity.places > 0 {
    division = quantity.digits.div_rem(Nat.from_u64(10)) else panic("ten isn't zero")
    if not division.remainder.is_zero() { break }
    quantity = Quantity { digits: division.quotient, places: quantity.places - 1 }
  }

  quantity
}

pub fn Quantity.from_units(units: Int, places: Size) -> Quantity {
  require units >= 0

  shortest(Nat.from_u64(u64(units)), places)
}

pub fn Quantity.whole(count: Size) -> Quantity { Quantity.from_units(count, 0) }

pub fn Quantity.from_amount<D: Decimal>(amount: D) -> Quantity {
  Quantity.from_units(amount.units, D.places)
}

pub fn Quantity.plus(self, other: Quantity) -> Quantity {
  places = max(@places, other.places)
  shortest(@digits_at(places).add(other.digits_at(places)), places)
}

pub fn Quantity.times(self, other: Quantity) -> Quantity {
  shortest(@digits.mul(other.digits), @places + other.places)
}

// Counts the quantity in units of 10^-places. Returns none if that doesn't fit in an Int.
pub fn Quantity.to_units(self, places: Size) -> Int? {
  require places >= @places

  Int.of(try @digits_at(places).to_u64())
}

fn Quantity.digits_at(self, places: Size) -> Nat {
  @digits.mul(Nat.from_u64(10).pow(places - @places))
}
