// Chooses where a shipment's new lines go, so that they don't cut a clause in two.
import ./layout { Block, Field, is_line_end }

// New lines follow the line that ends `at` this byte.
pub data Gap { at: Size, indent: Text }

pub data Gaps { entries: Gap, figures: Gap }

// The indentation for new lines that go with this one. It's never further in than the quantity.
fn indent_like(field: Field, quantity: Field) -> Text {
  if field.indent.size > quantity.indent.size { quantity.indent } else { field.indent }
}

// Returns where a line ends, along with the lines after it that are further in than `depth`.
fn end_under(block: Block, field: Field, depth: Size) -> Size {
  next = block.breaks.first_where(each => each.line > field.line and each.depth <= depth)
  next?.at else block.end
}

// The gap for lines that can't go at the shipment's end, since it ends with a clause's opening.
fn by_deadline(block: Block, quantity: Field, deadline: Field) -> Gap {
  indent = indent_like(deadline, quantity)

  // If they're the first lines to be that far out, they mustn't make a "Price:" look nested.
  depth = if quantity.line > deadline.line { indent.size } else { deadline.indent.size }
  below = end_under(block, deadline, depth)
  if below != block.end { return Gap { at: below, indent } }

  // The opening is itself indented under the deadline, so they go above that.
  above = block.breaks.first_where(each => each.line == deadline.line)
    else panic("each of a shipment's lines has a break above it")
  Gap { at: above.at, indent }
}

pub fn find(block: Block, quantity: Field, deadline: Field) -> Gaps {
  claim every text: Text {
    if block.is_in(text) {
      is_line_end(text, result.entries.at) and is_line_end(text, result.figures.at)
    }
  }

  // The program's own figures are never so far in that they'd be refused.
  claim result.figures.indent.size <= quantity.indent.size

  figures = if block.ends_with_opening {
    by_deadline(block, quantity, deadline)
  } else {
    first = block.fields.first_where(field => not field.is_nested) else block.heading
    Gap { at: block.end, indent: indent_like(first, quantity) }
  }

  last = block.fields.last_where(field => field.label == :fixed)
    else return Gaps { entries: figures, figures }
  at = end_under(block, last, last.indent.size)
  would_cut = block.ends_with_opening and at == block.end
  Gaps { entries: if would_cut { figures } else { Gap { at, indent: last.indent } }, figures }
}
