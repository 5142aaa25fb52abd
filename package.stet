stet 55 sha384:26ddffcae810c9e652173bd82c143449b901fbec22662ef3d37be99e9c436ea6b13803723d2f2c6d0cbd96cded67af8a

// All that this program may access. If its code needs more, stet check says what to add.
limits src/main.stet
  may listen on ($HOST or 127.0.0.1):($PORT or 8080)
  may read $BACKUP_SENT
  // `including` lets an operator link a subfolder to another disk, which they name in MORE_DATA.
  may edit ($DATA or data) including $MORE_DATA
  // That would let a change past the rules in src/state.stet that are only proved.
  nobody may use saved_state.Tx.skip_proof
  // This hands out the store's Operator, which is only needed to delete a removed member's data.
  only src/accounts may use saved_state.Database.background
  // This reads a body that no handler asks for, which is only needed to refuse one.
  only src/bad_input may use http.Request.any_sent
