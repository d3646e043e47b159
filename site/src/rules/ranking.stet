// Who comes first, for a win, an award or a danger. A tie is always shared.
import ./seats { Gadget, gadget_count }

// Whether an amount is the highest of these, alone or in a tie.
pub fn is_highest(amount: Int, amounts: [Int]) -> Bool { amounts.all(other => other <= amount) }

// The gadgets that tie for the highest count, if that's above 0.
pub fn top_gadgets(counts: [Int]) -> List<Gadget> {
  require counts.size == gadget_count
  claim every gadget: Gadget {
    result.has(gadget) == (counts[gadget] > 0 and counts.all(other => other <= counts[gadget]))
  }

  claim result.is_empty() == counts.all(count => count <= 0)
  claim every i in 1..result.size { result[i - 1] < result[i] }

  seats.all_gadgets.filter(gadget => counts[gadget] > 0 and is_highest(counts[gadget], counts))
}

expect top_gadgets([0, 2, 1, 2, 0, 0, 0, 0, 0]) == [1, 3] and top_gadgets([0; 9]).is_empty()
