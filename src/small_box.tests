// The real server, except that six held submissions are a flood, and a change expires two rows.
import ./main as drop_box
import ./release { Schedule, Terms }

// A scene only gives a restarted server new providers if its function has this name.
pub fn main() {
  terms = Terms { min_sources: 3, long_wait: 72h }
  drop_box.serve(Schedule { period: 24h, terms, keep_unused: 48h, flood_size: 6, sweep_size: 2 })
}
