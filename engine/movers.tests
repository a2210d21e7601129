type Slot = u32 where it < 8

test "movers keep the order in which they were added, overall and in each group" (
  toggles: List<(Slot, Bool)>,
) {
  var movers = Movers(), model = List<(TaskSlot, GroupId)>()
  for (slot, is_odd) in toggles {
    if model.find_where(entry => entry.0 == slot) is some(at) {
      movers.remove(slot, model.remove(at).1)
    } else {
      movers.add(slot, GroupId(Int(is_odd)))
      model.push((slot, GroupId(Int(is_odd))))
    }

    expect movers.first() == model.first()?.0
    for at, (member, group) in model {
      expect movers.after(member) == model.get(at + 1)?.0
      expect movers.friend_after(member)
        == model[at + 1..].first_where(entry => entry.1 == group)?.0
    }

    // Nothing is kept for a group that has no task here.
    expect Set.of(movers.group_lines.keys()) == Set.of(model.map(entry => entry.1))
  }
}
