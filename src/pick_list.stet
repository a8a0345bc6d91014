// The walk round the bins for one offer.
import unicode
import ./offer { Offer }
import ./parts { Money, price_text }
import ./rules { Pick }

pub data Line { pick: Pick, count: Size }

pub fn Line.price(self) -> Money { @pick.shelf.price * @count }

// Returns a line for each different item, in the order of their bins.
pub fn lines(offer: Offer) -> List<Line> {
  tally(rules.picks(offer.build)).sorted_by(line => walking_order(line.pick.shelf.bin))
}

// Returns the list as a slip to carry round.
pub fn printout(offer: Offer, broken: Size) -> Text {
  var rows: List<List<Text>> = [["Bin", "Qty", "Item", "Price"]]
  for line in lines(offer) {
    rows.push([line.pick.shelf.bin, "{line.count}", line.pick.name, price_text(line.price())])
  }

  rows.push(["", "", "Total", price_text(offer.cost().price)])
  "{offer.bike.name}: {offer.bike.components[broken]}\n\n{unicode.format_table(rows, [:left, :right, :left, :right])}"
}

fn tally(picks: [Pick]) -> List<Line> {
  var tallied = List<Line>()
  for pick in picks {
    match tallied.find_where(line => line.pick == pick) {
      some(at) => tallied[at].count += 1
      none => tallied.push(Line { pick, count: 1 })
    }
  }

  tallied
}

// Puts A2 before A10, by comparing each run of digits as a number.
fn walking_order(bin: Str) -> List<(Int, List<u8>)> {
  bin.bytes.chunks_by(byte => byte.is_digit()).map(run => {
    if not run[0].is_digit() { return (Int.max_value(), run.lower_ascii()) }
    digits = run[run.skip(0, "0")..]
    (digits.size, copy digits)
  })
}
