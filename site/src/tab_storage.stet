// The tab's own storage has the plans that the cards have come to since the address was written,
// so that a reload in the middle of a search doesn't lose them.
import ./address
import ./rules/plan { Plan }

const storage_key = "cards"

// If the browser refuses this, a reload gets the plans in the link.
pub fn save_found(link: Str, plans: [Plan]) {
  _ = Storage.set(:session, storage_key, "{link} {address.found_text(plans)}")
}

// Returns none unless the plans were saved for the address that the page is at.
pub fn read_found() -> Text? {
  saved = try Storage.get(:session, storage_key)
  (link, found) = saved.cut(' ')
  if address.is_at(link) { try found } else { none }
}
