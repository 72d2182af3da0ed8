// The page's own instructions.
import ../documents
import ../editor
import ../workspace
import ./words { gigabyte_price }

// Takes the board's place until there's an application to put on it.
pub view FirstSteps() {
  live has_server = not workspace.plan.servers.is_empty()

  <section class="panel first-steps">
    <h2>"Start with what you run today"</h2>
    <ol>
      <li>
        <b>"The old servers"</b>
        <p>"Enter what each costs a month, and when its contract renews."</p>
        <button class.primary={not @has_server} on.click={editor.open(:server(none))}>
          "Add a server"
        </button>
      </li>
      <li>
        <b>"The applications"</b>
        <p>"Say which servers each runs on, and what its new hosting will cost."</p>
        <button class.primary={@has_server} on.click={editor.open(:app(none))}>
          "Add an application"
        </button>
      </li>
      <li>
        <b>"The waves"</b>
        <p>"Add the traffic between them, and drag each card into a quarter."</p>
        <button on.click={documents.load_example()}>"See an example"</button>
      </li>
    </ol>
  </section>
}

pub view Method() {
  <details class="method">
    <summary>"How the costs are worked out"</summary>
    <dl>
      <div>
        <dt>"Waves"</dt>
        <dd>
          "A wave moves on the first day of its quarter, and new hosting is paid from that day. "
          "Inseparable applications share a card, so they always share a wave. "
          "Once a quarter has begun, its moves are taken as made. Drag cards into or out of it "
          "to record what really happened."
        </dd>
      </div>
      <div>
        <dt>"Pins"</dt>
        <dd>
          "A pinned application stays in its column, with any that are inseparable from it, until "
          "you drag it or choose a wave in its own form. Suggestions plan the others around it. "
          "A pin changes no cost, and a pinned application can still be a straggler."
        </dd>
      </div>
      <div>
        <dt>"Fallback"</dt>
        <dd>
          "After a move, the old copy is kept for the application's months of fallback, or for the "
          "usual fallback in Settings if those are blank. Only then does it leave its old servers. "
          "Inseparable applications each keep their own. New hosting and traffic don't wait for it."
        </dd>
      </div>
      <div>
        <dt>"Old servers"</dt>
        <dd>
          "A server is billed in full, a month in advance, however little is left on it. It's "
          "switched off at the first renewal whose notice day is on or after the day that its last "
          "application leaves. Any earlier renewal commits it to another whole term. "
          "One that has no applications ends on the renewal date that was entered."
        </dd>
      </div>
      <div>
        <dt>"Notice"</dt>
        <dd>
          "A renewal's notice day is the server's days of notice before it, in calendar days. "
          "Notice is only given once a server is empty. The Notices tab lists the days to give it "
          "by, and once one has passed, the figures take it as given."
        </dd>
      </div>
      <div>
        <dt>"Traffic"</dt>
        <dd>
          "A gigabyte costs {gigabyte_price()} while one end has moved and the other hasn't, "
          "and nothing before or after."
        </dd>
      </div>
      <div>
        <dt>"Moves"</dt>
        <dd>
          "The cost of a move is charged once, in its wave's first month, and not at all while it's "
          "unscheduled. It counts in the total and in “ahead from”, but not in “Staying put” or "
          "“Running in two places”."
        </dd>
      </div>
      <div>
        <dt>"Running in two places"</dt>
        <dd>
          "This is crossing traffic, plus the share of each server's bill that belongs to "
          "applications which have already moved, even during their fallback. "
          "It's part of the total, and not on top of it."
        </dd>
      </div>
      <div>
        <dt>"Stragglers"</dt>
        <dd>
          "Once at least half of a server's cards or of its applications have left, the rest are "
          "stragglers if they make it miss a notice day. They're counted as each card leaves, which "
          "is when its last application there does, so a long fallback can make one."
        </dd>
      </div>
      <div>
        <dt>"Suggested moves"</dt>
        <dd>
          "Each lowers the total, fits in its wave, and waits until its applications are ready. "
          "Its saving allows for fallback, notice and the cost of the moves. "
          "None moves a pinned application, moves a card into or out of a quarter that has begun, "
          "keeps a server on longer, or raises the monthly bill for good. "
          "They don't always lead to the cheapest plan there is."
        </dd>
      </div>
    </dl>
  </details>
}
