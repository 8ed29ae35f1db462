// Puts edits in the order of their frames, and finds how far they move a frame.
import ./edit_rules { are_running_gains, is_arranged, is_in_order, next_frame }
import ./edits { Edit }
import ./sheets { Frames }

// Between two frames, what's inserted after the first comes ahead of what's inserted before the
// second. Other ties keep their order.
pub fn in_frame_order(edits: [Edit]) -> List<Edit> {
  claim is_arranged(result, edits)

  edits.sorted_by(each => {
    (each.start(), each.end(), each.change is :insert(insertion) and insertion.side == :before)
  })
}

// Returns how many of the edits come before the frame. Only the next one can cut it.
pub fn count_before(edits: [Edit], frame: Frames) -> Size {
  proved require is_in_order(edits)
  claim result <= edits.size
  claim every at, each in edits { (next_frame(each) <= frame) == (at < result) }

  edits.partition_point(each => each.end() <= frame)
}

// Returns how much longer the first n edits make the sheet, for each n.
pub fn running_growth(edits: [Edit]) -> List<Int> {
  claim are_running_gains(result, edits)

  var totals: List<Int> = [0]
  for index, each in edits { totals.push(totals[index] + each.growth()) }

  totals
}
