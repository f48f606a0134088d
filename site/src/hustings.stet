// The board of gauges, with a row for each voter and a column for each candidate.
import fields
import extra/data_table
import ./bodies { Badge }
import ./election { Poll }
import ./planets { Planet }
import ./session

data Voter { planet: Planet }
Voter is fields.Fields

pub view Hustings() {
  <section class="hustings" class.rehearsed={session.is_rehearsing}>
    if session.scene is some(scene) {
      <h2>"Goodwill in rehearsal " <small>{scene.moment()}</small></h2>
      <Board poll={scene.poll} label="Goodwill in rehearsal"/>
    } else {
      <h2>"Goodwill " <small>"Each voter backs its fullest gauge."</small></h2>
      <Board poll={session.poll} label="Goodwill"/>
    }
  </section>
}

pub view Board(poll: Poll, label: Str) {
  live voters = Planet.all.map(planet => Voter { planet })
  live columns = [data_table.column("planet", "Voter", sortable: false)]
    + Planet.all.map(planet => data_table.column(planet.name, planet.title, has_data: false))
  live table = data_table.table(@voters, voter => voter.planet.name, @columns)

  <div class="board">
    <data_table.Table table={@table} label={label} cards={false}>
      view header(_, column) { <Heading candidate={Planet.from_name(column.field)}/> }
      view body() {
        for voter in Planet.all { <VoterRow poll={poll} voter={voter}/> }
        <Totals poll={poll}/>
      }
    </data_table.Table>
  </div>
}

view Heading(candidate: Planet?) {
  <th scope="col">
    if candidate is some(planet) { <Badge planet={planet}/> {planet.title} } else { "Voter" }
  </th>
}

view VoterRow(poll: Poll, voter: Planet) {
  live vote = poll.vote(voter)

  <tr data-voter={voter.name}>
    <th scope="row" style.color={voter.color}>{voter.title}</th>
    for candidate in Planet.all {
      <td>
        if candidate == voter {
          <div class="blank" role="img" aria-label="Can't vote for itself"></div>
        } else {
          <Gauge
            candidate={candidate}
            reading={poll.reading(voter, candidate)}
            has_vote={@vote == some(candidate)}
          />
        }
      </td>
    }
  </tr>
}

view Gauge(candidate: Planet, reading: Int, has_vote: Bool) {
  <div class="gauge" class.vote={has_vote} data-for={candidate.name} style.color={candidate.color}>
    <i style.width="{reading}%"></i>
    <span>{reading}</span>
  </div>
}

view Totals(poll: Poll) {
  live leader = poll.winner()

  <tr class="votes">
    <th scope="row">"Votes"</th>
    for candidate in Planet.all {
      votes = poll.votes_for(candidate)
      <td class.leading={candidate == @leader and votes > 0} data-for={candidate.name}>{votes}</td>
    }
  </tr>
  <tr class="sums">
    <th scope="row">"Tie-break"</th>
    for candidate in Planet.all { <td>{poll.goodwill_toward(candidate)}</td> }
  </tr>
}
