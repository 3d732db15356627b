// Explains the numbers, for someone who has to defend them.
pub view Method() {
  <title>"How it works · Dam Repair Priority Board"</title>
  <header>
    <hgroup>
      <h1>"How are the numbers worked out?"</h1>
      <p>
        "The board does the arithmetic on your engineers' estimates, and is no better than they are."
      </p>
    </hgroup>
  </header>
  <div class="topics">
    <Topic title="Risk is chance times consequence">
      <p>
        "A way to fail is a chain of steps that all have to happen. Its risk is their chances multiplied together, times a score from 1 to 1,000 for the consequences."
      </p>
      <p class="worked">"1% a year × 40% × 80% × 900 = 2.88 points a year"</p>
      <p>
        "A dam's risk is the sum of its chains. Where two could happen in the same year, that errs on the high side."
      </p>
    </Topic>
    <Topic title="Only building lowers today's risk">
      <p>
        "A repair is proposed, studied, funded and then built. The first two change no risk. Funding it lowers the forecast, and building it lowers today's risk too."
      </p>
    </Topic>
    <Topic title="No risk is removed twice">
      <p>
        "The best buy is ranked first and counted as done. The rest are measured again on the risk that it leaves, and so on down the list."
      </p>
      <p class="worked">
        "Of a risk of 4, halving one step removes 2. Halving another then removes only 1."
      </p>
      <p>
        "If two repairs cut the same step, only the deeper cut counts, since both may stop the same failures."
      </p>
    </Topic>
    <Topic title="What a repair has bought">
      <p>
        "A dam's built repairs share what they've removed together, and its funded ones share what they'll take from today's risk. The best buy is counted first, whenever it was paid for, so one that a better buy covers gets 0."
      </p>
      <p>
        "The figures follow the estimates as they now stand. Where repairs overlap, building one or changing a cost can move credit between them."
      </p>
    </Topic>
    <Topic title="Unknown isn't safe">
      <p>
        "A dam is unassessed if it lacks a chance or a score, or has no way to fail. It gets no figure and no place, is left out of the totals, and is listed above the dams that are ranked."
      </p>
    </Topic>
    <Topic title="Shaky estimates are put to the test">
      <p>
        "Each shaky chance is tried 3 times lower and higher, or 10 times if it's very shaky. A place is "
        <b>"shaky"</b>
        " if such a trial changes the repair's own benefit and moves it, and "
        <b>"nudged"</b>
        " if others only move past it."
      </p>
      <p>"Chances are tried one at a time. Costs, cuts and scores are taken as given."</p>
    </Topic>
    <Topic title="The funding line is a guide">
      <p>
        "It goes down the ranking until a repair doesn't fit what's left of the budget. A cheaper one below it may still fit, and another mix may remove more. You can fund any studied repair, and the rest will be ranked again."
      </p>
    </Topic>
    <Topic title="The plan is the best mix">
      <p>
        "The "<a href="/plan">"plan"</a>
        " is the mix of proposed and studied repairs with the lowest forecast for the money that's left, and the cheapest if several tie. It has every repair that's required, and none that's ruled out."
      </p>
      <p>"If there are too many mixes to search, it says that it may not be the best."</p>
    </Topic>
  </div>
}

view Topic(title: Str, children: view()) {
  <article class="card stack"><h2>{title}</h2>children()</article>
}
