// The lineup as a list, from the stern to the bow. It does all that the boat's picture does.
import icons { Icon }
import extra/sortable { Sortable }

import ./draw/colors
import ./fingers
import ./regatta
import ./rules/boat { Rig, Side, can_see, seat_name }
import ./rules/rower { Seated }

pub view CrewList() {
  <section class="panel crew" aria-label="Crew">
    <header class="toolbar">
      <RigChoice/>
      <div class="beside-rig"><Balance/><FollowChoice/></div>
      <button
        class="icon ghost"
        aria-label="Undo"
        data-tip="Undo"
        disabled={not regatta.can_undo}
        on.click={regatta.take_back()}
      >
        <Icon name={icons.undo_2}/>
      </button>
      <button
        class="icon ghost"
        aria-label="Reset the lineup"
        data-tip="Reset the lineup"
        on.click={regatta.reset()}
      >
        <Icon name={icons.eraser}/>
      </button>
    </header>
    <div class="seat headings" aria-hidden="true">
      for heading in ["Seat", "Rower", "Pace", "Strength", "Reacts", "Watches"] {
        <span>{heading}</span>
      }
    </div>
    // A new key starts the list afresh, which lets go of any row that was being moved.
    <Sortable
      key={(regatta.heat, fingers.pinches)}
      items={regatta.crew}
      id={seated => Int(seated.id)}
      name={seated => seated.rower.name}
      label="Seats"
      class="seats"
      on.move={regatta.move(value.id, value.to.index)}
    >
      view row(seated) { <SeatRow seated={seated}/> }
    </Sortable>
  </section>
}

view RigChoice() {
  <label class="rig">
    "Rig"
    <select value={regatta.on_show.rig} on.change={regatta.set_rig(value)}>
      for rig in Rig.all { <option value={rig.name}>{rig.label}</option> }
    </select>
  </label>
}

view FollowChoice() {
  <label class="follow">
    <input
      type="checkbox"
      checked={regatta.orders_follow}
      on.change={regatta.set_orders_follow(checked)}
    />
    "Orders follow rowers"
  </label>
}

fn strength_on(side: Side) -> Int {
  regatta.crew.filter(seated => seated.side == side).sum(seated => seated.rower.strength)
}

view Balance() {
  <p class="balance" tabindex="0" data-tip="The total strength on each side">
    <Icon name={icons.scale}/>
    " "
    <span style.color={colors.of_side(:port)}>"port {strength_on(:port)}"</span>
    " · "
    <span style.color={colors.of_side(:starboard)}>"starboard {strength_on(:starboard)}"</span>
  </p>
}

view SeatRow(seated: Seated) {
  <div class="seat">
    member = seated.rower
    <span class="place" style.color={colors.of_side(seated.side)}>
      {seat_name(seated.seat)}
      <small>{seated.side.name}</small>
    </span>
    <span class="who">
      <i style.background-color={colors.shirts[seated.id]}></i>
      <b>{member.name}</b>
      if not member.daydreams.is_empty() {
        <span role="img" aria-label="Daydreams" tabindex="0" data-tip="Daydreams, and catches late">
          <Icon name={icons.cloud}/>
        </span>
      }
    </span>
    <span class="pace">"{member.pace}"<small>"/min"</small></span>
    <span class="strength">
      <span class="sr-only">"Strength "</span>
      "{member.strength}"
      <i style.width="{member.strength * 6}%"></i>
    </span>
    <span class="reaction">"{member.reaction}"<small>" ms"</small></span>
    if seated.sight is some(sight) {
      <select
        aria-label="{member.name} watches"
        value={sight.target}
        on.change={regatta.watch(seated.id, regatta.rower_in(value))}
      >
        for other in regatta.crew.filter(it => can_see(seated.seat, it.seat)) key other.seat {
          <option value="{other.seat}">{other.rower.name}</option>
        }
      </select>
    } else {
      <small>"sets the beat"</small>
    }
  </div>
}
