// The rules for a book's press date.

import error
import sql { Row }
import time { Date }
import ./clearance { Holder }

// `lifted_press_date` is the date that the book had until a holder became uncleared.
pub data Press { press_date: Date?, lifted_press_date: Date? }
pub Press is Row

// `holders` are all of the book's.
pub fn schedule(date: Date, holders: [Holder]) -> Press {
  claim succeeds == every holder in holders { not holder.blocks_press() }
  claim if succeeds {
    result.press_date == some(date) and result.lifted_press_date is none
  }

  if holders.any(holder => holder.blocks_press()) {
    fail error.conflict("a holder who is over their limit is uncleared", code: "uncleared")
  }

  Press { press_date: date, lifted_press_date: none }
}

pub fn Press.after_change_to(self, holder: Holder) -> Press {
  claim result.press_date == if holder.blocks_press() { none } else { @press_date }

  // The lifted date is the one that the book lost, and stays through later changes.
  claim result.lifted_press_date
    == if result.press_date != @press_date { @press_date } else { @lifted_press_date }

  if @press_date is none or not holder.blocks_press() { return self }
  Press { press_date: none, lifted_press_date: @press_date }
}
