// Helpers for scenes that start on what an earlier version saved, which the server then upgrades.
import sql
import server/db { Schema }
import server/scenarios
import server/test_db
import ./database
import ./main

const first_rows: Sql = """
  insert into building (name) values ('North');
  insert into floor (building_id, name) values (1, '1');
  insert into cartridge_type (sku, color, rated_pages) values ('K1', 'black', 3000);
  insert into model (name) values ('Mono');
  insert into fit values (1, 'K1', 'black', 0)
  """

// The version is the last one that had no table or column of this name. Besides `saved`, it has
// floor 1 in building 1, and model 1, which takes a black K1 that's rated for 3,000 pages.
pub fn from_before(name: Str, saved: Sql, scene: fn()) {
  steps = database.Migrations.steps
  first_new = steps.find_where(step => step.statement().with_placeholders().contains(name))
    else panic("a migration adds it")
  test_db.run(main.main, steps[..first_new], inserts: [first_rows, saved], scene)
}
