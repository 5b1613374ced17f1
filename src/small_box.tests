// The real server, except that six held submissions are a flood.
import ./main as drop_box
import ./release { Schedule, Terms }

// A scene only gives a restarted server new providers if its function has this name.
pub fn main() {
  terms = Terms { min_sources: 3, long_wait: 72h }
  drop_box.serve(Schedule { period: 24h, terms, flood_size: 6 })
}
