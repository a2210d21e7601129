type Member = u32 where it < 8
type Step = toggle(Member) | pop_even

fn line_of(group: GroupId) -> Line { Line(proof_only(LineName { group })) }

fn Links.members(self, line: Line) -> List<u32> {
  var members = List<u32>(), cursor = line.first
  while cursor is some(member) {
    members.push(member)
    cursor = @after(member)
  }

  members
}

test "two lines that share their links behave like two lists" (steps: List<Step>) {
  var links = Links(), models = [List<u32>(), List<u32>()]
  var lines = [line_of(GroupId(0)), line_of(GroupId(1))]
  for step in steps {
    match step {
      :toggle(member) => {
        side = member % 2
        if models[side].has(member) {
          links.remove(edit lines[side], member)
          models[side].retain(other => other != member)
        } else {
          links.push(edit lines[side], member)
          models[side].push(member)
        }
      }
      :pop_even => {
        expected: u32? = if models[0].is_empty() { none } else { models[0].remove(0) }
        expect links.pop(edit lines[0]) == expected
      }
    }

    for side in 0..2 { expect links.members(lines[side]) == models[side] }
  }
}
