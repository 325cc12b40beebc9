stet 55 sha384:26ddffcae810c9e652173bd82c143449b901fbec22662ef3d37be99e9c436ea6b13803723d2f2c6d0cbd96cded67af8a

// All that this program may access. If its code needs more, stet check says what to add.
limits src/main.stet
  may listen on ($HOST or 127.0.0.1):($PORT or 8080)
  may read $BACKUP_SENT
  // `including` lets an operator link a subfolder to another disk, which they name in MORE_DATA.
  may edit ($DATA or data) including $MORE_DATA
  // The real dinghy is kept away from the chart, the routes and the replies.
  only src/state, src/exercise may use src/truth.stet
  // A route reaches an exercise only through the replies that are listed here. List a new one once
  // it has a proof in src/secrecy.stet, which is part of src/state.
  only src/replies may use src/state.stet except src/state.State.rules, src/state.State.remove_member_from_one, src/state.ExerciseIndexes.add_keys
  only src/state may use src/replies.stet except src/replies.create, src/replies.rerun, src/replies.list, src/replies.check_in_crew, src/replies.show, src/replies.delete, src/replies.add_boat, src/replies.appoint_skipper, src/replies.stand_down, src/replies.assign_area, src/replies.give_order, src/replies.close_round, src/replies.show_round, src/replies.show_picture, src/replies.show_outlook, src/replies.show_outlook_picture, src/replies.try_plan, src/replies.call_off, src/replies.show_debrief
  // No change is let off the proofs of the rules.
  nobody may use saved_state.Tx.skip_proof
