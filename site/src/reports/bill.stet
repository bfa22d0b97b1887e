// An order's lines and its total, as they're shown and downloaded.
import fields
import ../rules/orders { Order }
import ../rules/promises
import ./spreadsheet

// `price` is none on the last line, which has the totals.
pub data Line { design: Text, count: Int, price: Int?, sum: Int }

pub Line is fields.Fields

pub fn lines(order: Order) -> List<Line> {
  // The last line counts the boards that will be added. Its sum is that of the lines above it, and
  // is what those boards cost one by one.
  claim result.size > 0 and result[result.size - 1].count == order.boards.size
  claim result[result.size - 1].sum == result[..result.size - 1].sum(line => line.sum)
  claim result[result.size - 1].sum == promises.each_board(order.items).sum(design => design.price)
  claim every line in result[..result.size - 1] {
    line.price is some(price) and line.sum == line.count * price
  }

  order.bought().map(item => Line {
    design: item.design.name,
    count: item.count,
    price: item.design.price,
    sum: item.sum(),
  }) + [Line { design: "Total", count: order.boards.size, price: none, sum: order.total() }]
}

pub fn Line.price_text(self) -> Text {
  if @price is some(each) { "{each}" } else { "" }
}

pub fn as_csv(order: Order) -> Text {
  spreadsheet.as_csv(["Design", "Count", "Price", "Sum"], lines(order), it => [
    it.design,
    "{it.count}",
    it.price_text(),
    "{it.sum}",
  ])
}
