stet 55 sha384:26ddffcae810c9e652173bd82c143449b901fbec22662ef3d37be99e9c436ea6b13803723d2f2c6d0cbd96cded67af8a

// All that this program may access. If its code needs more, stet check says what to add.
limits src/main.stet
  may listen on ($HOST or 127.0.0.1):($PORT or 8080)
  may read $BACKUP_SENT
  // `including` lets an operator link a subfolder to another disk, which they name in MORE_DATA.
  may edit ($DATA or data) including $MORE_DATA
  // Those ids show when they were made. The library makes one for its own use as it stores a file.
  only src/submissions may use saved_state.Tx.new_id
  // A change that skipped its proof would leave the rules in src/state.stet unproved.
  nobody may use saved_state.Tx.skip_proof
  // No module that handles a source's request can log it.
  only src/rounds may use Log.line
  // No route may have a rate limit. Sources may share an address, so whoever used one up could
  // watch for the others. `http.serve` only limits wrong tokens that are too short to be a source's.
  only src/main may use rate.Rates
