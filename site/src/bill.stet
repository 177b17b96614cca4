// The extra repairs that the homeowner pays for.
import json { Json }
import ./day { Stamp }
import ./section { Board, Lumber, Section }

pub type Usd = Decimal(2)
pub type Price = Usd where 0 <= it <= 100_000, "A price is from $0 to $100,000."

// Each is for one board, with the labor of fitting it.
pub data Prices { plywood: Price = 95, plank: Price = 38.50, fascia: Price = 64 }
Prices is Json

pub fn Prices.of(self, lumber: Lumber) -> Price {
  match lumber {
    :plywood => @plywood
    :plank => @plank
    :fascia => @fascia
  }
}

pub fn Prices.set(edit self, lumber: Lumber, price: Price) {
  claim every other: Lumber {
    @of(other) == if other == lumber { price } else { old @of(other) }
  }

  match lumber {
    :plywood => @plywood = price
    :plank => @plank = price
    :fascia => @fascia = price
  }
}

pub data Charge { section: Size, board: Size, lumber: Lumber, replaced_at: Stamp, price: Price }

pub fn charges(sections: [Section], prices: Prices) -> List<Charge> {
  // Every replacement board is billed once, against its own section, and no other board is.
  claim every s: Int {
    every b: Int {
      times_billed(result, s, b) == if is_replaced(sections, s, b) { 1 } else { 0 }
    }
  }

  // The homeowner never pays for a board that didn't go in, or at another board's price.
  claim every charge in result { is_earned(charge, sections, prices) }
  claim total(result) == sections.sum(section => section.boards.sum(board => cost(board, prices)))
  claim result.size
    == sections.sum(section => section.boards.count(board => board.condition is :replaced(_)))

  var found = List<Charge>()
  for s, section in sections {
    for b, board in section.boards {
      invariant is_billed_up_to(found, sections, s, b)

      :replaced(replaced_at) = board.condition else continue
      lumber = board.lumber
      found.push(Charge { section: s, board: b, lumber, replaced_at, price: prices.of(lumber) })
    }
  }

  found
}

pub fn total(charges: [Charge]) -> Usd { charges.sum(charge => charge.price) }

spec fn times_billed(charges: [Charge], section: Int, board: Int) -> Int {
  charges.count(charge => charge.section == section and charge.board == board)
}

spec fn is_replaced(sections: [Section], section: Int, board: Int) -> Bool {
  0 <= section < sections.size
    and 0 <= board < sections[section].boards.size
    and sections[section].boards[board].condition is :replaced(_)
}

spec fn is_billed_up_to(charges: [Charge], sections: [Section], section: Int, board: Int) -> Bool {
  every s: Int {
    every b: Int {
      is_passed = s < section or (s == section and b < board)
      times_billed(charges, s, b) == if is_passed and is_replaced(sections, s, b) { 1 } else { 0 }
    }
  }
}

spec fn is_earned(charge: Charge, sections: [Section], prices: Prices) -> Bool {
  board = sections.get(charge.section)?.boards.get(charge.board)
  board == Board { lumber: charge.lumber, condition: :replaced(charge.replaced_at) }
    and charge.price == prices.of(charge.lumber)
}

spec fn cost(board: Board, prices: Prices) -> Usd {
  if board.condition is :replaced(_) { prices.of(board.lumber) } else { 0 }
}
