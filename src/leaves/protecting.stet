// A whip can protect a leave, so that its member isn't called back from it.
part of leaves

data Protection is Json { is_protected: Bool }

fn set_protection(_: Whip, edit tx: Tx, id: Int, new: Protection) -> Leave {
  leave = find_open(edit tx, id)
  changed = save(edit tx, leave, Leave { ..leave, is_protected: new.is_protected })
  if changed.is_protected { recalls.remove_for_leave(edit tx, id) }
  changed
}
