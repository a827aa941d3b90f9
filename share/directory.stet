// What everyone on the team may know. The server sends it, and the page works out the rest.

// The cases go from most to least important, which is how they sort.
pub table Importance | label: Str {
  critical           | "Critical"
  standard           | "Standard"
  minor              | "Minor"
}

// A form shows the message that follows each `where`.
pub type ServiceName = Text
  where not it.is_blank() and it.char_count() <= 60, "Enter a name of up to 60 characters."

pub type Summary = Text where it.char_count() <= 300, "Keep this to 300 characters."

pub type WebLink = Text
  where (it.starts_with("https://") or it.starts_with("http://")) and it.size <= 2_000,
    "Enter a link that starts with https:// or http://."

pub data ServiceDetails {
  name: ServiceName,
  summary: Summary = "",
  importance: Importance = :standard,
  runbook: WebLink? = none,
}

pub data Service { key id: Text, details: ServiceDetails }

// The most important services come first, and then they go by name.
pub data Directory { services: List<Service> }
