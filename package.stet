stet 55 sha384:26ddffcae810c9e652173bd82c143449b901fbec22662ef3d37be99e9c436ea6b13803723d2f2c6d0cbd96cded67af8a

// All that this program may access. If its code needs more, stet check says what to add.
limits src/main.stet
  may listen on ($HOST or 127.0.0.1):($PORT or 8080)
  may read $BACKUP_SENT
  // `including` lets an operator link a subfolder to another disk, which they name in MORE_DATA.
  may edit ($DATA or data) including $MORE_DATA
  only src/verification may use src/state.Patch.record_test
  only src/shifts may use src/state.Patch.record_shift
  only src/catalog_cache may use src/catalog.Catalog.of
  only src/main, src/game_files, src/uploads may use files except files.read
  only src/damage, src/downloads, src/shifts, src/verification may use src/damage.open, src/damage.mark
  only src/uploads may use src/state.State.record_renewal
  only src/checks, src/damage may use src/state.State.record_finding
  only src/downloads may use http.any_write_in_read
  nobody may use saved_state.Tx.skip_proof
