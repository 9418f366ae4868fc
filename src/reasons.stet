// Works out why each uncertain node isn't dead.
import ./links { Doubt, Web }
import ./reach { Verdict }
import ./rules

// Returns, for each uncertain node, a doubt that it's reached by way of.
pub fn find_causes(web: Web, starts: [Size], verdicts: [Verdict]) -> Map<Size, Doubt> {
  claim every node, _ in result { verdicts.get(node) == :uncertain }
  claim every node, verdict in verdicts {
    if verdict == :uncertain and rules.may_be_reached(web, starts, node) and not starts.has(node) {
      result.has(node)
    }
  }

  var causes = Map<Size, Doubt>()
  found = reach.search(web.node_count(), web.links, starts)
  for done, at in found.followed {
    invariant every earlier in found.followed[..done] {
      verdicts.get(web.links[earlier].to) != :uncertain or causes.has(web.links[earlier].to)
    }

    link = web.links[at]
    if verdicts[link.to] != :uncertain { continue }
    cause = web.doubts.get(link.to)
      else causes.get(link.from)
      else causes.get(link.given)
      else panic("what only live code surely mentions is live")
    causes[link.to] = cause
  }

  causes
}
