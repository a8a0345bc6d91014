// The walk round the bins for one offer, or for all that are kept.
import unicode
import ./explain
import ./kept { Kept }
import ./offer { Offer }
import ./parts { Money, Shelf, price_text }
import ./repair
import ./rules { Pick }
import ./soundness
import ./stock { Stock }

pub data Line { pick: Pick, count: Size }

pub fn Line.price(self) -> Money {
  claim result.units == @pick.shelf.price.units * @count

  @pick.shelf.price * @count
}

// Returns a line for each different item, in the order of their bins.
pub fn lines(offer: Offer) -> List<Line> {
  // Nobody is sent for more than a bin holds, or for something that the repair doesn't use.
  claim every line in result { 1 <= line.count <= line.pick.shelf.quantity }
  claim every line in result {
    soundness.takes(offer.build, line.pick.name, line.pick.shelf)
  }

  // The list has as many of each thing as the repair uses, and comes to the offer's price.
  claim every name: Text {
    result.sum(line => if line.pick.name == name { line.count } else { 0 })
      == soundness.times_taken(offer.build, name)
  }

  claim result.sum(line => line.pick.shelf.price.units * line.count) == soundness.price(offer.build)

  walk(rules.picks(offer.build))
}

// The same by the stock's own figures, and not by the shelves that the offer carries.
pub proof fn lines_are_true_to_the_stock(offer: Offer, stock: Stock, broken: [Size]) {
  require repair.is_repair(offer.bike, stock, broken, offer.build)
  claim every line in lines(offer) { repair.is_listed(stock, line.pick.name, line.pick.shelf) }
  claim every name: Text {
    every shelf: Shelf {
      if repair.is_listed(stock, name, shelf) {
        lines(offer).sum(line => if line.pick.name == name { line.count } else { 0 })
          <= shelf.quantity
      }
    }
  }
}

// The same for all the kept repairs together.
pub fn all_lines(repairs: Kept) -> List<Line> {
  claim every line in result {
    line.count >= 1 and kept.takes(repairs, line.pick.name, line.pick.shelf)
  }

  claim every name: Text {
    result.sum(line => if line.pick.name == name { line.count } else { 0 })
      == kept.times_taken(repairs, name)
  }

  claim result.sum(line => line.pick.shelf.price.units * line.count) == kept.price(repairs)

  walk(kept.picks(repairs))
}

// One walk for all the bikes never finds a bin short, or an item in another bin or at another
// price.
pub proof fn all_lines_are_true_to_the_stock(repairs: Kept, stock: Stock) {
  require kept.is_within(repairs, stock)
  claim every line in all_lines(repairs) {
    repair.is_listed_in_any_quantity(stock, line.pick.name, line.pick.shelf)
  }

  claim every name: Text {
    every shelf: Shelf {
      if repair.is_listed(stock, name, shelf) {
        all_lines(repairs).sum(line => if line.pick.name == name { line.count } else { 0 })
          <= shelf.quantity
      }
    }
  }
}

// Returns each kept repair's slip, and if there are several, one more that has them all.
pub fn printout(repairs: Kept) -> Text {
  var slips = List<Text>()
  for each in repairs {
    if each is some(chosen) { slips.push(repair_slip(chosen.offer, chosen.broken)) }
  }

  if slips.size > 1 { slips.push(slip("All bikes", all_lines(repairs))) }
  slips.join("\n")
}

fn repair_slip(offer: Offer, broken: [Size]) -> Text {
  slip(explain.title(offer.bike, broken), lines(offer))
}

fn slip(heading: Str, listed: [Line]) -> Text {
  var rows: List<List<Text>> = [["Bin", "Qty", "Item", "Price"]]
  for line in listed {
    rows.push([line.pick.shelf.bin, "{line.count}", line.pick.name, price_text(line.price())])
  }

  rows.push(["", "", "Total", price_text(listed.sum(line => line.price()))])
  "{heading}\n\n{unicode.format_table(rows, [:left, :right, :left, :right])}"
}

fn walk(picks: [Pick]) -> List<Line> {
  tally(picks).sorted_by(line => walking_order(line.pick.shelf.bin))
}

fn tally(picks: [Pick]) -> List<Line> {
  claim every line in result {
    picks.has(line.pick) and 1 <= line.count <= picks.count(pick => pick.name == line.pick.name)
  }

  claim every name: Text {
    result.sum(line => if line.pick.name == name { line.count } else { 0 })
      == picks.count(pick => pick.name == name)
  }

  claim result.sum(line => line.pick.shelf.price.units * line.count)
    == picks.sum(pick => pick.shelf.price.units)

  var tallied = List<Line>()
  for pick in picks {
    match tallied.find_where(line => is_same_item(line.pick, pick)) {
      some(at) => tallied[at].count += 1
      none => tallied.push(Line { pick, count: 1 })
    }
  }

  tallied
}

// The quantities may differ, since each bike's picks are from what the others had left.
fn is_same_item(a: Pick, b: Pick) -> Bool {
  a.name == b.name and a.shelf.bin == b.shelf.bin and a.shelf.price == b.shelf.price
}

// Puts A2 before A10, by comparing each run of digits as a number.
fn walking_order(bin: Str) -> List<(Int, List<u8>)> {
  bin.bytes.chunks_by(byte => byte.is_digit()).map(run => {
    if not run[0].is_digit() { return (Int.max_value(), run.lower_ascii()) }
    digits = run[run.skip(0, "0")..]
    (digits.size, copy digits)
  })
}
