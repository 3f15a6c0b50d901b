// Who is at the table: the mediator, between the two sides.
import avatar { Avatar }
import icons { Icon }
import widgets/dialog
import ../../share/sides { Side }
import ../../src/invitations
import ../../src/overview { Overview }
import ./layout { Field }

pub view Attendance(matter: Overview) {
  <ul class="attendance" aria-label="At the table">
    <SeatCard matter={matter} side={:first}/>
    <li>
      <Avatar name={matter.mediator}/>
      <div>
        <strong>"Mediator"</strong>
        <span>
          {matter.mediator} if matter.capacity is :mediator { " (you)" }
        </span>
        <small class="muted">{matter.mediator_email}</small>
      </div>
    </li>
    <SeatCard matter={matter} side={:second}/>
  </ul>
}

view SeatCard(matter: Overview, side: Side) {
  live seat = matter.seats.of(side)
  live may_invite = matter.may_prepare and @seat.lawyer is not :present(_)
  var is_inviting = false

  <li>
    if @seat.lawyer is :present(name) {
      <Avatar name={name}/>
    } else {
      <span class="vacant"><Icon name={icons.mail}/></span>
    }
    <div>
      <strong>{@seat.party}</strong>
      match @seat.lawyer {
        :present(name) => <span>
          {name} if matter.capacity == :lawyer(side) { " (you)" }
        </span>
        :invited => <span class="status warning">"Invited"</span>
        :declined => <span class="status danger">"Declined"</span>
      }
      <small class="muted">{@seat.email}</small>
    </div>
    if @may_invite {
      <button
        class="small"
        aria-label="Change the invitation for {@seat.party}"
        on.click={@is_inviting = true}
      >
        "Change"
      </button>
    }
    if @is_inviting {
      <InviteDialog matter={matter} side={side} on.close={@is_inviting = false}/>
    }
  </li>
}

view InviteDialog(matter: Overview, side: Side, on.close) {
  live seat = matter.seats.of(side)

  <dialog.Dialog aria-label="Change the invitation" on.close={on.close()}>
    <form
      on.submit={
        // allow(unchecked-edit): This sends a new invitation, which is meant to replace any other.
        await Server.invitations.send_again(matter.id, side, form)
        on.close()
      }
    >
      <h2>"Change the invitation"</h2>
      <Field label="Party" name="party" value={@seat.party} required/>
      <Field label="Its lawyer's email" name="email" type="email" value={@seat.email} required/>
      <footer>
        <button type="button" on.click={on.close()}>"Cancel"</button>
        <button class="primary">"Send it"</button>
      </footer>
    </form>
  </dialog.Dialog>
}
