// Exact decimals of any length. An amount inside a sauce is a product of recipe amounts, and
// rounding it could pass a menu that's over a limit, or rule out one that's just on it.
import big { Nat }

// The value is digits / 10^places, with as few places as possible.
pub type Quantity { digits: Nat, pub readonly places: Size }

pub Quantity is Equal

pub Quantity is Shown {
  fn text(self) -> Text {
    padded = @digits.decimal().pad_start(@places + 1, '0')
    point = padded.size - @places
    if @places == 0 { padded } else { "{padded[..point]}.{padded[point..]}" }
  }
}

// How many units of 10^-places it is. That's exact if those are at least the quantity's own places.
pub spec fn Quantity.in_units(self, places: Int) -> Int {
  opaque
  @digits.value() * pow10(places - @places)
}

// Each further place multiplies the count by ten.
pub proof fn in_finer_units(quantity: Quantity, places: Int, finer: Int) {
  require quantity.places <= places <= finer
  claim quantity.in_units(finer) == quantity.in_units(places) * pow10(finer - places)
}

fn shortest(take digits: Nat, places: Size) -> Quantity {
  claim result.places <= places and result.in_units(places) == (old digits).value()
  claim if (old digits).value() == 0 { result.places == 0 }

  spec value = digits.value()
  var quantity = Quantity { digits, places }
  while quantity.places > 0 {
    invariant quantity.digits.value() * pow10(places - quantity.places) == value

    division = quantity.digits.div_rem(Nat.from_u64(10)) else panic("ten isn't zero")
    if not division.remainder.is_zero() { break }
    quantity = Quantity { digits: division.quotient, places: quantity.places - 1 }
  }

  quantity
}

pub fn Quantity.from_units(units: Int, places: Size) -> Quantity {
  require units >= 0
  claim result.places <= places and result.in_units(places) == units

  shortest(Nat.from_u64(u64(units)), places)
}

pub fn Quantity.whole(count: Size) -> Quantity {
  claim result.places == 0
  claim every places: Int { result.in_units(places) == count * pow10(places) }

  Quantity.from_units(count, 0)
}

pub fn Quantity.from_amount<D: Decimal>(amount: D) -> Quantity {
  Quantity.from_units(amount.units, D.places)
}

pub fn Quantity.plus(self, other: Quantity) -> Quantity {
  claim result.places <= max(@places, other.places)
  claim every finer: Int {
    if finer >= max(@places, other.places) {
      result.in_units(finer) == @in_units(finer) + other.in_units(finer)
    }
  } by {
    in_finer_units(self, max(@places, other.places), finer)
    in_finer_units(other, max(@places, other.places), finer)
    in_finer_units(result, max(@places, other.places), finer)
  }

  places = max(@places, other.places)
  shortest(@digits_at(places).add(other.digits_at(places)), places)
}

pub fn Quantity.times(self, other: Quantity) -> Quantity {
  claim is_product(result, self, other)

  shortest(@digits.mul(other.digits), @places + other.places)
}

pub spec fn is_product(product: Quantity, a: Quantity, b: Quantity) -> Bool {
  product.places <= a.places + b.places
    and product.in_units(a.places + b.places) == a.in_units(a.places) * b.in_units(b.places)
}

pub proof fn product_in_units(
  product: Quantity,
  a: Quantity,
  b: Quantity,
  a_places: Int,
  b_places: Int,
) {
  require is_product(product, a, b), a_places >= a.places, b_places >= b.places
  claim product.in_units(a_places + b_places) == a.in_units(a_places) * b.in_units(b_places)

  in_finer_units(product, a.places + b.places, a_places + b_places)
  pow10_of_sum(a_places - a.places, b_places - b.places)
}

// Counts the quantity in units of 10^-places. Returns none if that doesn't fit in an Int.
pub fn Quantity.to_units(self, places: Size) -> Int? {
  require places >= @places
  claim if result is some(count) { count == @in_units(places) }

  Int.of(try @digits_at(places).to_u64())
}

fn Quantity.digits_at(self, places: Size) -> Nat {
  proved require places >= @places
  claim result.value() == @in_units(places)

  proof power_of_ten(places - @places)
  @digits.mul(Nat.from_u64(10).pow(places - @places))
}

proof fn power_of_ten(n: Int) {
  require n >= 0
  claim big.power(10, n) == pow10(n)
}
