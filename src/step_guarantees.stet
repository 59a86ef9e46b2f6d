// What's promised of a scenario's steps, on top of what guarantees.stet promises of the cluster.
// Each holds for every Simulation.
part of simulation

// ## Promises

// If no `put` or `delete` names a document or its entry, whoever reads both finds the entry just
// when the document has that tag.
pub proof fn documents_agree_with_the_index(
  simulation: Simulation,
  link: Link,
  reader: Client,
  document: Read,
  entry: Read,
) {
  require every script in simulation.scenario.scripts { is_left_to_tag(link, script.steps) }
  require simulation.cluster.clients.has(reader)
  require reader.reads.has(document), document.row == link.document
  require reader.reads.has(entry), entry.row == link.entry
  claim link.agrees(document.found?.change, entry.found?.change)

  clients_keep_the_index(simulation, link)
  reads_agree_with_the_index(simulation.cluster, link, reader, document, entry)
}

// And whoever scans the tag finds the document listed just then, so never once it's removed.
pub proof fn documents_are_listed_under_their_tag(
  simulation: Simulation,
  link: Link,
  reader: Client,
  document: Read,
  scan: Scan,
) {
  require every script in simulation.scenario.scripts { is_left_to_tag(link, script.steps) }
  require simulation.cluster.clients.has(reader), link.is_findable()
  require reader.reads.has(document), document.row == link.document
  require reader.scans.has(scan), scan.tag == link.tag
  claim is_listed(link.document, scan.documents) == (document.found?.change == :put(link.tag))

  clients_keep_the_index(simulation, link)
  scans_agree_with_documents(simulation.cluster, link, reader, document, scan)
}

// Unless it's the client's own write, what a step saw is one of the reads that guarantees.stet is
// about.
pub proof fn steps_see_what_was_read(simulation: Simulation, id: ClientId, sighting: Sighting) {
  require id < simulation.hosts.size, simulation.hosts[id].observations().has(:read(sighting))
  claim (any read in simulation.cluster.clients[id].reads { shows(sighting, read) })
    or (sighting.writer == id and simulation.hosts[id].session().changes.has(sighting.row))
}

// Likewise, apart from entries that the client has written, what a step found is what one of the
// scans in guarantees.stet listed. `Lists.find` claims the rest.
pub proof fn steps_find_what_was_scanned(
  simulation: Simulation,
  id: ClientId,
  finding: Finding,
  link: Link,
) {
  require id < simulation.hosts.size, simulation.hosts[id].observations().has(:found(finding))
  require link.is_findable(), link.tag == finding.tag
  claim simulation.hosts[id].session().changes.has(link.entry)
    or any scan in simulation.cluster.clients[id].scans {
      scan.tag == finding.tag
        and is_listed(link.document, finding.documents) == is_listed(link.document, scan.documents)
    }
}

// ## A lemma

proof fn clients_keep_the_index(simulation: Simulation, link: Link) {
  require every script in simulation.scenario.scripts { is_left_to_tag(link, script.steps) }
  claim simulation.cluster.keeps(link)

  prove every id, client in simulation.cluster.clients {
    link.is_kept_by(client.reads, client.writes)
  } by {
    if not client.writes.is_empty() {
      commits_keep_the_index(simulation.hosts[id].session(), client.reads, client.writes)
    }
  }
}
