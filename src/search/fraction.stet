// A fraction of a profit. The searches use these to say how much is worth more effort.
import ../chain { Money }

pub data Fraction { one_in: Int where it > 0 }

pub fn Fraction.part_of(self, profit: Money) -> Money { profit.div(@one_in, :down) }

// Returns what's left of the profit without this fraction of it.
pub fn Fraction.taken_from(self, profit: Money) -> Money { profit - @part_of(profit) }
