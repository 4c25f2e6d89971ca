// Jobs as earlier versions saved them, which every later one has to read. Keep them as text: built
// by commands, they would follow any change to the format.
import server/scenarios { write_file }
import ./running { on_machine }

// The sessions are numbered from 1.
fn with_files(job: Str, sessions: [Str], scene: fn()) {
  on_machine(() => {
    write_file("job.json", job)
    for at, session in sessions { write_file("session-{at + 1}.json", session) }
    scene()
  })
}

// The folder has just this job.json.
pub fn with_job(job: Str, scene: fn()) { with_files(job, [], scene) }

// Concrete has been accepted at 900.00. There's no session file yet.
pub const pump_job = `{"prices":{"rates":{"plywood":38.0000},"quantities":{},`
  + `"quotes":{"ready-mix":{"acme":{"price":150.0000}}}},`
  + `"sections":{"concrete":{"session":1,"accepted":`
  + `{"lines":{"pump":{"times":1.0000,"price":{"fixed":900.0000}}},"readings":[]}}},`
  + `"last_session":1}`

// Concrete hasn't been submitted. Its pour was priced with no quantity and no rate, and now has the
// rate. The pump's rate has gone up. This is from before markups.
pub fn with_unmeasured_slab(scene: fn()) {
  job = `{"prices":{"rates":{"pump":450.0000,"ready-mix":150.0000},"quantities":{},"quotes":{}},`
    + `"sections":{"concrete":{"session":1}},"last_session":1}`
  session = `{"sheet":{"lines":{`
    + `"pour":{"times":1.0000,"quantity":"slab","price":{"rate":"ready-mix"}},`
    + `"pumping":{"times":2.0000,"price":{"rate":"pump"}}},`
    + `"readings":[[{"quantity":"slab"},"nothing"],[{"rate":"ready-mix"},"nothing"],`
    + `[{"rate":"pump"},{"figure":400.0000}]]}}`
  with_files(job, [session], scene)
}

// Four sections have been accepted at 59,010.00 in all, and asphalt has since gone up under paving.
// This is from before markups.
pub fn with_stale_paving(scene: fn()) {
  job = `{"prices":{"rates":{"asphalt":100.0000},"quantities":{},"quotes":{}},"sections":{`
    + `"roofing":{"session":1,"accepted":`
    + `{"lines":{"all":{"times":1.0000,"price":{"fixed":12000.0000}}},"readings":[]}},`
    + `"concrete":{"session":2,"accepted":`
    + `{"lines":{"all":{"times":1.0000,"price":{"fixed":30510.0000}}},"readings":[]}},`
    + `"framing":{"session":3,"accepted":`
    + `{"lines":{"all":{"times":1.0000,"price":{"fixed":12000.0000}}},"readings":[]}},`
    + `"paving":{"session":4,"accepted":`
    + `{"lines":{"top":{"times":50.0000,"price":{"rate":"asphalt"}}},`
    + `"readings":[[{"rate":"asphalt"},{"figure":90.0000}]]}}},"last_session":4}`
  roofing =
    `{"sheet":{"lines":{"all":{"times":1.0000,"price":{"fixed":12000.0000}}},"readings":[]}}`
  concrete =
    `{"sheet":{"lines":{"all":{"times":1.0000,"price":{"fixed":30510.0000}}},"readings":[]}}`
  framing =
    `{"sheet":{"lines":{"all":{"times":1.0000,"price":{"fixed":12000.0000}}},"readings":[]}}`
  paving = `{"sheet":{"lines":{"top":{"times":50.0000,"price":{"rate":"asphalt"}}},`
    + `"readings":[[{"rate":"asphalt"},{"figure":90.0000}]]}}`
  with_files(job, [roofing, concrete, framing, paving], scene)
}

// Concrete has been accepted at 11,900.00, on acme's rebar. Birch's is dearer. This is from after
// markups, but has none.
pub fn with_rebar_from_acme(scene: fn()) {
  job = `{"prices":{"rates":{},"quantities":{},"quotes":{"rebar":`
    + `{"acme":{"price":1.1000,"lead":5},"birch":{"price":1.2000,"lead":7}}}},`
    + `"sections":{"concrete":{"session":1,"accepted":{"lines":{`
    + `"steel":{"times":10000.0000,"price":{"cheapest":{"material":"rebar"}}},`
    + `"pump":{"times":1.0000,"price":{"fixed":900.0000}}},`
    + `"readings":[[{"cheapest":{"material":"rebar"}},{"offer":["acme",1.1000]}]]}}},`
    + `"markups":{"bases":{}},"last_session":1}`
  session = `{"sheet":{"lines":{`
    + `"steel":{"times":10000.0000,"price":{"cheapest":{"material":"rebar"}}},`
    + `"pump":{"times":1.0000,"price":{"fixed":900.0000}}},`
    + `"readings":[[{"cheapest":{"material":"rebar"}},{"offer":["acme",1.1000]}]]}}`
  with_files(job, [session], scene)
}
