// Which slots a student is offered, and in what order.
import ./timetable { SlotCard }

pub data Group { topic: Text, size: Int }

// A slot with a free seat. It has no `group` if it's empty.
pub data Opening { slot: SlotCard, group: Group? }
