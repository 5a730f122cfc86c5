// The changes that professors have made to a student's visits. Each stays until it's dismissed.
import icons { Icon }
import widgets/relative_time { RelativeTime }
import ../../src/inbox { Update }

pub view Updates(unread: [Update]) {
  for update in unread {
    <div class="alert warning update" role="status">
      <Icon name={icons.bell}/>
      <div>
        <p><Sentence text={update.text}/></p>
        <small>"{update.course} · " <RelativeTime at={update.sent} is_past={true}/></small>
      </div>
      <button class="small end" on.click={await Server.inbox.dismiss(update.id)}>"Got it"</button>
    </div>
  }
}

// A message is saved as plain text. This finds its times, so that no line ends between "2:00" and
// "PM".
view Sentence(text: Str) {
  for position, (words, is_time) in split_at_times(text) key position {
    if is_time { <time>{words}</time> } else { {words} }
  }
}

fn split_at_times(text: Str) -> List<(Text, Bool)> {
  var pieces = List<(Text, Bool)>(), done = 0
  for at in 0..text.size {
    if not [" AM", " PM"].any(ending => text.bytes[at..].starts_with(ending)) { continue }
    start = text.bytes[..at]
        .find_last_where(byte => byte is not '0'..='9' | ':')
        .map(last => last + 1)
      else 0
    if start == at { continue }
    pieces += [(Text(text[done..start]), false), (Text(text[start..at + 3]), true)]
    done = at + 3
  }

  pieces + [(Text(text[done..]), false)]
}

expect split_at_times("À 9:05 AM, 12:30 PM (Room PM)")
  == [("À ", false), ("9:05 AM", true), (", ", false), ("12:30 PM", true), (" (Room PM)", false)]
