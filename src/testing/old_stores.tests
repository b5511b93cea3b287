// Small stores that earlier releases wrote, each in the folder of old_stores/ that has its name.
import ../main { play_on }

// Each is from the last release that was without the thing in its name.
pub type OldStore = before_arrivals | before_repeats | before_respacing | before_manager_links

const saved_files = embed "old_stores/"

// Starts today's server on that store, and runs a scene.
pub fn play_on_old_store(store: OldStore, scene: fn()) {
  paths = ["state.0", "state.1", "state.end"].map(name => ("data/{name}", "{store.name}/{name}"))
  play_on(paths.map(((on_disk, saved)) => (on_disk[..], contents_of(saved))), scene)
}

fn contents_of(path: Str) -> [u8] {
  (saved_files.first_where(file => file.0 == path) else panic("{path} is missing")).1
}
