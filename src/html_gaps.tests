type Name = b | span | sup
type Step = start(Name) | end(Name)

test "in any order of tags, an end tag is a gap exactly if it ends a <sup>" (steps: List<Step>) {
  var elements = OpenElements(), open = List<Name>()
  for step in steps {
    match step {
      :start(name) => {
        _ = elements.enter(html.Tag { name: name.name }, Style {})
        open.push(name)
      }
      :end(name) => {
        ended = open.split_off(open.find_last_where(each => each == name) else open.size)
        expect elements.leave(name.name) == if ended.has(:sup) { :space } else { :nothing }
      }
    }
  }
}
