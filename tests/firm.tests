// A firm whose two tables each require a link to the other, so that only a transaction can give it
// its first records.

import tables { Catalog, Holds, Link, Table }

pub data Department { name: Text }
pub data Employee { name: Text }

pub data Staff {
  departments: Table<Department> = Table.new("departments"),
  employees: Table<Employee> = Table.new("employees"),
}

pub Staff is Holds<Department> {
  fn table(self) -> read Table<Department> { @departments }
  fn edit_table(edit self, change: fn(edit Table<Department>)) { change(edit @departments) }
}

pub Staff is Holds<Employee> {
  fn table(self) -> read Table<Employee> { @employees }
  fn edit_table(edit self, change: fn(edit Table<Employee>)) { change(edit @employees) }
}

pub data FirmLinks { works_in: Link<Employee, Department>, led_by: Link<Department, Employee> }

pub fn open_firm() -> (Catalog<Staff>, FirmLinks) {
  var firm = Catalog.new(Staff {})
  works_in = firm.add_link<Employee, Department>("works in", :cascade)
  led_by = firm.add_link<Department, Employee>("led by", :block)
  firm.require_link(works_in)
  firm.require_link(led_by)
  (firm, FirmLinks { works_in, led_by })
}
