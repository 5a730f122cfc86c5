// The changes that professors have made to a student's visits. Each stays until it's dismissed.
import icons { Icon }
import widgets/relative_time { RelativeTime }
import ../../src/inbox { Update }
import ./slot_parts { Sentence }

pub view Updates(unread: [Update]) {
  for update in unread {
    <div class="alert warning update" role="status">
      <Icon name={icons.bell}/>
      <div>
        <p><Sentence text={update.text}/></p>
        <small>"{update.course} · " <RelativeTime at={update.sent} is_past={true}/></small>
      </div>
      <button class="small end" on.click={await Server.inbox.dismiss(update.id)}>"Got it"</button>
    </div>
  }
}
