// The best few groups, side by side.
import ../state
import ./group_card { GroupCard }
import ./no_aid { NoAid }

pub view Compare() {
  if not state.has_aid {
    <NoAid/>
    return
  }

  <div class="sections">
    <section>
      <hgroup>
        if state.groups.size == 1 {
          <h2>"Your best group"</h2>
          <p>
            "You can claim these together, and on your answers so far there's no trade-off to weigh."
          </p>
        } else {
          <h2>"Your best {state.groups.size} groups"</h2>
          <p>
            "The programs in a group can be claimed together. The groups exclude each other, so choose one."
          </p>
        }
      </hgroup>
      <div class="groups">
        for rank, group in state.groups key rank { <GroupCard group={group} rank={rank}/> }
      </div>
    </section>
  </div>
}
