// The names of things. Each has one spelling, so that no check can be dodged with another.

const label_chars = ascii_set("abcdefghijklmnopqrstuvwxyz0123456789-")

// Whether this could be one part of a domain's name, in lower case.
fn is_label(text: Str) -> Bool {
  1 <= text.size <= 63
    and text.bytes.all(byte => label_chars.has(byte))
    and not text.starts_with("-")
    and not text.ends_with("-")
}

pub type ResellerName = Text
  where is_label(it), "must be up to 63 lower-case letters, digits and inner hyphens"

// A name such as example.com. One in another script is given in its xn-- form.
pub type DomainName = distinct Text where is_domain(it)

fn is_domain(text: Str) -> Bool {
  text.size <= 253 and text.has('.') and text.split('.').all(is_label)
}

pub DomainName is Shown, FromText {
  misfit = "must be a domain name, such as example.com"
  fn text(self) -> Text { Text(self) }
  fn read(text: Str) -> DomainName? { DomainName.of(text.lower_ascii()) }
}

// What comes before the @. These are RFC 5322's characters, without / | % and !, which a mail
// server may take for a file, a command or a route to some other address.
pub type LocalPart = distinct Text where is_local_part(it)

const local_chars = ascii_set("abcdefghijklmnopqrstuvwxyz0123456789#$&'*+-=?^_`\{}~")

fn is_local_part(text: Str) -> Bool {
  text.size <= 64
    and text.split('.').all(word => word != "" and word.bytes.all(byte => local_chars.has(byte)))
}

// Every other sorts between these two.
pub const lowest_local = LocalPart("#")
pub const highest_local = LocalPart("~".repeat(64))

pub LocalPart is Shown, FromText {
  misfit = "must be the part of an email address before its @"
  fn text(self) -> Text { Text(self) }
  fn read(text: Str) -> LocalPart? { LocalPart.of(text.lower_ascii()) }
}

pub data Address { domain: DomainName, local: LocalPart }
pub Address is Ordered

pub Address is Shown, FromText {
  misfit = "must be an email address, such as ann@example.com"
  fn text(self) -> Text { "{@local}@{@domain}" }

  fn read(text: Str) -> Address? {
    (local, domain) = text.cut('@')
    Address { domain: try DomainName.read(try domain), local: try LocalPart.read(local) }
  }
}
