// What the tests of a whole TuningList have in common.

import tuninglist { TuningList }

// The numbers from `first` on.
pub fn block(first: Int, size: Size) -> List<Int> { List.filled_by(size, index => first + index) }

// A new list whose items are their own indexes.
pub fn numbers(size: Size) -> TuningList<Int> { TuningList.of(block(0, size)) }

pub fn history<T: Owned>(list: TuningList<T>) -> List<Text> {
  list.switches().map(switch => "{switch}")
}

// An item that can't be copied.
pub unique type Ticket { pub number: Int }
