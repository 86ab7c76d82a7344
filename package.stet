stet 56 sha384:658c0ceddce032c2ec93ad0d6c2df790ca35b82e3f3ce2910de0543e517042ed50e513aa28f6096ac7d51be6bb79e9c1

// All that this program may access. If its code needs more, stet check says what to add.
limits src/main.stet
  may listen on ($HOST or 127.0.0.1):($PORT or 8080)
  may connect to $SMTP
  may read $BACKUP_SENT
  // `including` lets an operator link a subfolder to another disk, which they name in MORE_DATA.
  may edit ($DATA or data) including $MORE_DATA
  // That would let a route off three of the proofs in src/rules/.
  nobody may use server/saved_state.Tx.skip_proof
  // Each would make an account without the office's mailed invitation.
  nobody may use server/backend.sign_up, server/backend.sign_up_with_code
  nobody may use server/members.sign_up, server/members.sign_up_and_log_in, server/members.sign_up_by_name
  nobody may use server/members.sign_up_with_identity, server/members.sign_up_as_guest
  nobody may use server/members.add_account, server/members.add_admin_from_env, server/password_reset.invite_by_hand
  // Each would change the address of someone who has accepted.
  nobody may use server/backend.change_name, server/members.change_name

// The sites that the page may load from or send to. It checks each address against this as it runs (stet doc NEEDS, Pages).
limits site
  may connect to self
  // A screen asks a Version for a date's day, since a new year alone leaves out its corrections.
  only share/ may use share/temple_year.day_on

ui site/
shared share/  // Both the server and the page may import these files, so anyone can read them.
