// The setting SCHOOL_DOMAINS limits who can make their own account. It has no say in invitations,
// or in accounts that already exist.
import calls
import error
import settings
import unicode

pub fn check_address(email: Str) {
  domains = settings.list("SCHOOL_DOMAINS") catch invalid { fail error.other("{invalid}") }
  if not admits(domains else [], email) {
    fail calls.invalid("Use your school email address, without a + in it.", field: "email")
  }
}

fn admits(domains: [Text], email: Str) -> Bool {
  if domains.is_empty() { return true }

  (_, some(domain)) = email.cut('@') else return false
  not email.has('+') and domains.any(listed => unicode.lower(listed) == unicode.lower(domain))
}
