// The pieces that a sheet's slots and its waiting list both draw.
import avatar { Avatar }
import icons { Icon }
import ../../share/requests { Request }
import ../../src/sheet { Attendee }
import ./discretion
import ./slot_parts { title_of }

pub view Subject(request: Request) {
  <h3>{title_of(request)}</h3>
  match request {
    :shared(_) => {}
    :alone(_) => <span class="badge"><Icon name={icons.user}/>"No company"</span>
    :private => <span class="badge"><Icon name={icons.lock}/>"Only you see this"</span>
  }
}

pub view Person(attendee: Attendee) {
  <div class="attendee">
    <Avatar class="initials" name={attendee.name}/>
    <span>
      <span class="name">{attendee.name}</span>
      if not discretion.is_on and not attendee.note.is_blank() {
        <span class="note">{attendee.note}</span>
      }
    </span>
  </div>
}
