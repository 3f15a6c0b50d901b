// The first screen, with the person's invitations and matters.
import calls
import icons { Icon }
import router
import widgets/dialog
import ../../src/docket
import ../../src/invitations { Invitation }
import ./layout { Shell }
import ./matter_table { MatterTable }
import ./welcome { HowItWorks }

view HomeScreen() at "/" in Shell {
  live entries = await Server.docket.list()
  live waiting = await Server.invitations.list()

  <title>"Your matters"</title>
  <main class="flow">
    <header>
      <h1>"Your matters"</h1>
      <a class="button" class.primary={@waiting.is_empty()} href="/new-matter">
        <Icon name={icons.plus}/>"Mediate a matter"
      </a>
    </header>
    for invitation in @waiting { <InvitationCard invitation={invitation}/> }
    if @entries.is_empty() {
      <p class="empty">
        "You have no matters yet. Open one as its mediator, or wait for a mediator to invite your email address."
      </p>
      <h2>"How it works"</h2>
      <HowItWorks/>
    } else {
      <MatterTable entries={@entries}/>
    }
  </main>
}

view InvitationCard(invitation: Invitation) {
  live decision = calls.deciding_on(invitation)

  <article class="card row">
    <hgroup>
      <h2>{invitation.title}</h2>
      <p>
        "{invitation.mediator} ({invitation.mediator_email}) invites you to act for {invitation.client}, opposite {invitation.opponent}."
      </p>
    </hgroup>
    <div class="row end">
      <button
        aria-label="Decline {invitation.title}"
        on.click={
          if await dialog.confirm("Decline this invitation?", accept: "Decline") {
            await Server.invitations.answer(@decision.seen, false)
          }
        }
      >
        "Decline"
      </button>
      <button
        class="primary"
        aria-label="Accept {invitation.title}"
        on.click={
          await Server.invitations.answer(@decision.seen, true)
          router.push("/matters/{invitation.id}")
        }
      >
        "Accept"
      </button>
    </div>
  </article>
}
