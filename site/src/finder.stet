// Which drivers the search at the scale offers, and in what order.
import text_search
import unicode
import ../../share/spelling
import ../../src/drivers { ListedDriver }

// `left_out` is how many more match.
pub data Offer { drivers: List<ListedDriver>, left_out: Int }

// How well a driver fits what was typed, best first.
type Fit = on_site_under_it | whole_plate_or_name | partial

// Partial matches only fill the list up to this.
const usual_count = 8

// `todays_plates` has those who are on site, by their ids.
pub fn offer(everyone: [ListedDriver], todays_plates: Map<Text, Text>, typed: Str) -> Offer {
  bare_typed = bare(typed)
  var found = everyone.filter_map(driver => {
    some((try fit_of(driver, todays_plates.get(driver.id), typed, bare_typed), copy driver))
  })

  // Trucks come back through the day, so of those who fit alike, the last to be here comes first.
  found.sort_by(((fit, driver)) => (Int(fit), -(driver.last_visit?.ms() else 0)))
  whole_count = found.count(((fit, _)) => fit is not :partial)
  count = min(found.size, max(whole_count, usual_count))
  Offer { drivers: found[..count].map(((_, driver)) => driver), left_out: found.size - count }
}

// Returns none if the driver doesn't match at all.
fn fit_of(driver: ListedDriver, todays_plate: Text?, typed: Str, bare_typed: Str) -> Fit? {
  if typed.is_blank() { return :partial }

  // A name that counts as the same is found even if its words aren't, since it couldn't be added
  // again. A key is slow to work out, so that's asked second.
  is_whole_name = bare(driver.name) == bare_typed
  is_found = (is_whole_name and spelling.key(driver.name) == spelling.key(typed))
    or is_match(driver, driver.plate, typed, bare_typed)
    or (todays_plate is some(plate) and is_match(driver, plate, typed, bare_typed))
  if not is_found { return none }

  if todays_plate is some(plate) and bare(plate) == bare_typed { return :on_site_under_it }
  if is_whole_name or bare(driver.plate) == bare_typed { :whole_plate_or_name } else { :partial }
}

fn is_match(driver: ListedDriver, plate: Str, typed: Str, bare_typed: Str) -> Bool {
  text = "{driver.name} {driver.haulier} {plate}"
  typed.words().all(word => text_search.contains(text, word)) or bare(plate).contains(bare_typed)
}

// Without its capitals, accents, spaces and hyphens, or anything invisible.
fn bare(text: Str) -> Text {
  folded = text_search.fold(text)
  unicode
    .split_where(folded, c => c == '-' or c.is_space() or unicode.is_default_ignorable(c))
    .join("")
}
