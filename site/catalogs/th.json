{
  "deps/extra/data_table/data_table.Say.table_ascending: {column}, ascending": "{column} จากน้อยไปมาก",
  "deps/extra/data_table/data_table.Say.table_blank: (blank)": "(ว่าง)",
  "deps/extra/data_table/data_table.Say.table_clear_filters: Clear filters": "ล้างตัวกรอง",
  "deps/extra/data_table/data_table.Say.table_clear_selection: Clear selection": "ล้างการเลือก",
  "deps/extra/data_table/data_table.Say.table_columns: Columns": "คอลัมน์",
  "deps/extra/data_table/data_table.Say.table_descending: {column}, descending": "{column} จากมากไปน้อย",
  "deps/extra/data_table/data_table.Say.table_filter: Filter by {column}": "กรองตาม{column}",
  "deps/extra/data_table/data_table.Say.table_filter_in_use: Filter by {column} ({count, number})": "กรองตาม{column} ({count, number})",
  "deps/extra/data_table/data_table.Say.table_loading: Loading…": "กำลังโหลด…",
  "deps/extra/data_table/data_table.Say.table_no: No": "ไม่ใช่",
  "deps/extra/data_table/data_table.Say.table_no_matches: No results": "ไม่พบรายการ",
  "deps/extra/data_table/data_table.Say.table_no_matches_hint: Try other words, or fewer filters.": "ลองใช้คำอื่น หรือลดตัวกรอง",
  "deps/extra/data_table/data_table.Say.table_no_rows: Nothing here yet": "ยังไม่มีข้อมูล",
  "deps/extra/data_table/data_table.Say.table_number: {n, number}": "{n, number}",
  "deps/extra/data_table/data_table.Say.table_page_size: Rows per page": "แถวต่อหน้า",
  "deps/extra/data_table/data_table.Say.table_reset: Reset": "ล้างค่า",
  "deps/extra/data_table/data_table.Say.table_resize: Resize {column}": "ปรับขนาด{column}",
  "deps/extra/data_table/data_table.Say.table_search: Search": "ค้นหา",
  "deps/extra/data_table/data_table.Say.table_select_all: Select all {total, number}": "เลือกทั้ง {total, number} รายการ",
  "deps/extra/data_table/data_table.Say.table_select_page: Select all rows shown": "เลือกทุกแถวที่แสดง",
  "deps/extra/data_table/data_table.Say.table_select_row: Select {row}": "เลือก {row}",
  "deps/extra/data_table/data_table.Say.table_selected: {count, number} of {total, number} selected": "เลือกแล้ว {count, number} จาก {total, number}",
  "deps/extra/data_table/data_table.Say.table_showing: {first, number}–{last, number} of {total, number}": "{first, number}–{last, number} จาก {total, number}",
  "deps/extra/data_table/data_table.Say.table_sort: Sort by": "เรียงตาม",
  "deps/extra/data_table/data_table.Say.table_sort_rank: {column}, sort {rank, number}": "{column} เรียงลำดับที่ {rank, number}",
  "deps/extra/data_table/data_table.Say.table_unsorted: Default order": "ลำดับเริ่มต้น",
  "deps/extra/data_table/data_table.Say.table_yes: Yes": "ใช่",
  "deps/extra/data_table/pagination.Say.pagination_next: Next page": "หน้าถัดไป",
  "deps/extra/data_table/pagination.Say.pagination_number: {page, number}": "{page, number}",
  "deps/extra/data_table/pagination.Say.pagination_page: Page {page, number}": "หน้า {page, number}",
  "deps/extra/data_table/pagination.Say.pagination_pages: Pages": "หน้า",
  "deps/extra/data_table/pagination.Say.pagination_previous: Previous page": "หน้าก่อน",
  "document: Flock or Incubator": "ฝูงหรือตู้ฟัก",
  "site/src/account_screen.Say.change: Change password": "เปลี่ยนรหัสผ่าน",
  "site/src/account_screen.Say.changed: Your password has been changed.": "เปลี่ยนรหัสผ่านแล้ว",
  "site/src/account_screen.Say.new_password: New password": "รหัสผ่านใหม่",
  "site/src/account_screen.Say.old_password: Current password": "รหัสผ่านปัจจุบัน",
  "site/src/account_screen.Say.title: Your account": "บัญชีของคุณ",
  "site/src/app.Say.go_home: Back to the start": "กลับหน้าแรก",
  "site/src/app.Say.no_account: No account yet? Ask your manager to invite you.": "ยังไม่มีบัญชี? ขอให้ผู้จัดการส่งคำเชิญให้คุณ",
  "site/src/app.Say.welcome: Was it the eggs, or the machine?": "เป็นที่ไข่ หรือเป็นที่ตู้?",
  "site/src/compare_screen.Say.about_flocks: Two flocks are compared only in the incubators that both have been in during the same month. Infertile eggs count here, since they’re the flock’s.": "ฝูงเป็ดสองฝูงจะเทียบกันเฉพาะในตู้ที่เคยเข้าทั้งสองฝูงในเดือนเดียวกัน โดยนับไข่ไม่มีเชื้อด้วย เพราะเป็นผลจากฝูง",
  "site/src/compare_screen.Say.about_incubators: Two incubators are compared only on the flocks that both have had in the same month, and only on fertile eggs.": "ตู้ฟักสองตู้จะเทียบกันเฉพาะฝูงที่เคยเข้าทั้งสองตู้ในเดือนเดียวกัน และนับเฉพาะไข่มีเชื้อ",
  "site/src/compare_screen.Say.empty: It takes two with accepted sheets in this period to make a pair.": "ต้องมีอย่างน้อยสองรายการที่มีใบบันทึกอนุมัติแล้วในช่วงนี้ จึงจะจับคู่ได้",
  "site/src/compare_screen.Say.gap: Gap": "ส่วนต่าง",
  "site/src/compare_screen.Say.hatched: Hatched": "ฟักออก",
  "site/src/compare_screen.Say.kind: {kind, select, flock {Flocks} other {Incubators}}": "{kind, select, flock {ฝูงเป็ด} other {ตู้ฟัก}}",
  "site/src/compare_screen.Say.matched_eggs: Matched eggs": "ไข่ที่ใช้เทียบ",
  "site/src/compare_screen.Say.pair: Pair": "คู่",
  "site/src/compare_screen.Say.shared: {kind, select, incubator {Shared flocks} other {Shared incubators}}": "{kind, select, incubator {ฝูงที่มีร่วมกัน} other {ตู้ที่ใช้ร่วมกัน}}",
  "site/src/compare_screen.Say.title: Compare": "เปรียบเทียบ",
  "site/src/compare_screen.Say.verdict: Verdict": "ผลสรุป",
  "site/src/compare_screen.Say.versus: {first} vs {second}": "{first} กับ {second}",
  "site/src/correction_screen.Say.cancel: Cancel": "ยกเลิก",
  "site/src/correction_screen.Say.correct_title: Correct tray {label}": "แก้ไขถาด {label}",
  "site/src/correction_screen.Say.hand_in_again: Hand in again": "ส่งอีกครั้ง",
  "site/src/correction_screen.Say.is_accepted: This sheet has been accepted. To change it, ask a manager to return it.": "ใบบันทึกนี้อนุมัติแล้ว หากต้องการแก้ไข โปรดขอให้ผู้จัดการส่งกลับ",
  "site/src/correction_screen.Say.is_withdrawn: This sheet has been withdrawn, so it can’t be changed.": "ใบบันทึกนี้ถูกถอนแล้ว จึงแก้ไขไม่ได้",
  "site/src/correction_screen.Say.not_yours: Only whoever handed in a sheet can change it.": "เฉพาะผู้ที่ส่งใบบันทึกเท่านั้นที่แก้ไขได้",
  "site/src/decision_buttons.Say.accept: Accept": "อนุมัติ",
  "site/src/decision_buttons.Say.accepted: Tray {label} is accepted.": "อนุมัติถาด {label} แล้ว",
  "site/src/decision_buttons.Say.ask_reason: What should {person} check?": "ต้องการให้ {person} ตรวจสอบอะไร?",
  "site/src/decision_buttons.Say.cancel: Cancel": "ยกเลิก",
  "site/src/decision_buttons.Say.confirm_return: Return the sheet": "ส่งใบบันทึกกลับ",
  "site/src/decision_buttons.Say.leaves_results: The sheet will leave the results until it’s accepted again.": "ใบบันทึกนี้จะไม่นับรวมในผล จนกว่าจะอนุมัติอีกครั้ง",
  "site/src/decision_buttons.Say.returned: Tray {label} is returned.": "ส่งถาด {label} กลับแล้ว",
  "site/src/decision_buttons.Say.send_back: Return": "ส่งกลับ",
  "site/src/figures.Say.eggs_set: Eggs set": "ไข่เข้าฟัก",
  "site/src/figures.Say.fate: {fate, select, hatched {Hatched} unhatched {Didn’t hatch} broken {Broken} other {Infertile}}": "{fate, select, hatched {ฟักออก} unhatched {ฟักไม่ออก} broken {แตก} other {ไม่มีเชื้อ}}",
  "site/src/figures.Say.fertility: Fertile": "มีเชื้อ",
  "site/src/figures.Say.hatch_rate: Fertile eggs hatched": "ฟักออกจากไข่มีเชื้อ",
  "site/src/finding_card.Say.all_level: No, they’re all about level": "ไม่ใช่ ผลใกล้เคียงกันทั้งหมด",
  "site/src/finding_card.Say.behind: {all, plural, one {Behind in its only comparison} other {Behind in {count, number} of its # comparisons}}": "{all, plural, =1 {ผลต่ำกว่าในคู่เดียวที่เทียบได้} other {ผลต่ำกว่าใน {count, number} จาก # คู่ที่เทียบได้}}",
  "site/src/finding_card.Say.flocks_behind: Yes, {count, plural, one {# flock is} other {# flocks are}} behind": "ใช่ มี {count, number} ฝูงที่ผลต่ำ",
  "site/src/finding_card.Say.gap: {points} behind {leader}": "ต่ำกว่า {leader} อยู่ {points}",
  "site/src/finding_card.Say.incubators_behind: Yes, {count, plural, one {# incubator is} other {# incubators are}} behind": "ใช่ มี {count, number} ตู้ที่ผลต่ำ",
  "site/src/finding_card.Say.level_pairs: Pairs that are about level: {level} of {all}.": "คู่ที่ผลใกล้เคียงกัน: {level} จาก {all} คู่",
  "site/src/finding_card.Say.maybe_lately: Maybe, in the last 30 days": "อาจใช่ ในช่วง 30 วันล่าสุด",
  "site/src/finding_card.Say.more: And {count} more": "และอีก {count} รายการ",
  "site/src/finding_card.Say.poor_fertility: Only {share} of its eggs were fertile": "ไข่มีเชื้อเพียง {share}",
  "site/src/finding_card.Say.question: {kind, select, incubator {Is it the machine?} other {Is it the eggs?}}": "{kind, select, incubator {เป็นที่ตู้ไหม?} other {เป็นที่ไข่ไหม?}}",
  "site/src/finding_card.Say.share_an_incubator: To find out, set several flocks’ eggs in the same incubator.": "หากต้องการทราบ ให้นำไข่จากหลายฝูงเข้าตู้เดียวกัน",
  "site/src/finding_card.Say.split_a_flock: To find out, split each flock’s eggs among several incubators.": "หากต้องการทราบ ให้แบ่งไข่ของแต่ละฝูงเข้าหลายตู้",
  "site/src/finding_card.Say.undecided: Too early to tell": "ยังสรุปไม่ได้",
  "site/src/finding_card.Say.warning: Warning from the last 30 days": "คำเตือนจาก 30 วันล่าสุด",
  "site/src/hatch_grid.Say.at_least: {low}% or more": "{low}% ขึ้นไป",
  "site/src/hatch_grid.Say.between: {low}% to under {high}%": "{low}% แต่ไม่ถึง {high}%",
  "site/src/hatch_grid.Say.fertile: {share} fertile": "มีเชื้อ {share}",
  "site/src/hatch_grid.Say.flock: Flock": "ฝูงเป็ด",
  "site/src/hatch_grid.Say.how_to_read: Read along a row to see one flock’s fertile eggs in each machine.": "อ่านตามแถว เพื่อดูผลของไข่มีเชื้อจากฝูงเดียวกันในแต่ละตู้",
  "site/src/hatch_grid.Say.measure: {measure, select, hatched {Hatched} other {Broken}}": "{measure, select, hatched {ฟักออก} other {ไข่แตก}}",
  "site/src/hatch_grid.Say.not_tried: Not tried": "ยังไม่ได้ลอง",
  "site/src/hatch_grid.Say.repaired: Repaired {day}": "ซ่อมเมื่อ {day}",
  "site/src/hatch_grid.Say.title: Flocks against incubators": "ตารางฝูงเป็ดกับตู้ฟัก",
  "site/src/hatch_grid.Say.trays: {count, plural, one {# tray} other {# trays}}": "{count, number} ถาด",
  "site/src/hatch_grid.Say.under: Under {high}%": "ต่ำกว่า {high}%",
  "site/src/layout.Say.app_name: Flock or Incubator": "ฝูงหรือตู้ฟัก",
  "site/src/matchup_screen.Say.about_flocks: Ducklings from all the eggs set, in the incubators that they’ve shared in the same month": "ลูกเป็ดต่อไข่เข้าฟักทั้งหมด เฉพาะตู้ที่เคยเข้าทั้งสองฝูงในเดือนเดียวกัน",
  "site/src/matchup_screen.Say.about_incubators: Ducklings from fertile eggs, on the flocks that they’ve shared in the same month": "ลูกเป็ดต่อไข่มีเชื้อ เฉพาะฝูงที่เคยเข้าทั้งสองตู้ในเดือนเดียวกัน",
  "site/src/matchup_screen.Say.breakdown: {kind, select, incubator {Flock by flock} other {Incubator by incubator}}": "{kind, select, incubator {แยกตามฝูง} other {แยกตามตู้}}",
  "site/src/matchup_screen.Say.gap: Gap": "ส่วนต่าง",
  "site/src/matchup_screen.Say.group: {name} ({month})": "{name} ({month})",
  "site/src/matchup_screen.Say.left_out: Left out, since they aren’t shared: {names}": "ไม่นำมานับ เพราะไม่ได้มีร่วมกัน: {names}",
  "site/src/matchup_screen.Say.matched: {count, plural, one {# matched egg} other {# matched eggs}}": "ไข่ที่ใช้เทียบ {count, number} ฟอง",
  "site/src/matchup_screen.Say.method: Each group weighs the same for both sides, by its matched eggs, which is the smaller of its two counts. One side is called behind if the gap is at least 5 points, and more than chance would explain.": "แต่ละกลุ่มมีน้ำหนักเท่ากันทั้งสองฝ่าย ตามจำนวนไข่ของฝ่ายที่น้อยกว่า จะถือว่าฝ่ายหนึ่งต่ำกว่าเมื่อห่างกันอย่างน้อย 5 จุด และมากเกินกว่าจะเป็นความบังเอิญ",
  "site/src/matchup_screen.Say.out_of: {part, number} of {whole, number}": "{part, number} จาก {whole, number}",
  "site/src/matchup_screen.Say.share_after_repair: These two have been in the same incubator in the same month, but a repair came between their hatches, or sets them aside. To find out, set their next eggs in the same incubator.": "สองฝูงนี้เคยเข้าตู้เดียวกันในเดือนเดียวกัน แต่มีการซ่อมคั่นระหว่างรอบ หรือรอบเหล่านั้นถูกกันออก ลองนำไข่รอบหน้าของทั้งสองฝูงเข้าตู้เดียวกัน",
  "site/src/matchup_screen.Say.share_an_incubator: These two can’t be fairly compared. To find out, set their next eggs in the same incubator.": "สองฝูงนี้ยังเทียบกันอย่างเป็นธรรมไม่ได้ ลองนำไข่รอบหน้าของทั้งสองฝูงเข้าตู้เดียวกัน",
  "site/src/matchup_screen.Say.share_in_one_month: These two have been in the same incubator, but in different months. To find out, set their next eggs in the same incubator, to hatch in the same month.": "สองฝูงนี้เคยเข้าตู้เดียวกัน แต่คนละเดือน ลองนำไข่รอบหน้าของทั้งสองฝูงเข้าตู้เดียวกัน ให้ฟักออกในเดือนเดียวกัน",
  "site/src/matchup_screen.Say.split_a_flock: These two can’t be fairly compared. To find out, split one flock’s next eggs between them.": "สองตู้นี้ยังเทียบกันอย่างเป็นธรรมไม่ได้ ลองแบ่งไข่รอบหน้าของฝูงเดียวกันเข้าทั้งสองตู้",
  "site/src/matchup_screen.Say.split_after_repair: These two have had the same flock in the same month, but a repair puts those hatches in another spell, or sets them aside. To find out, split one flock’s next eggs between them.": "สองตู้นี้เคยฟักไข่จากฝูงเดียวกันในเดือนเดียวกัน แต่การซ่อมทำให้รอบเหล่านั้นอยู่ในช่วงอื่นหรือถูกกันออก ลองแบ่งไข่รอบหน้าของฝูงเดียวกันเข้าทั้งสองตู้",
  "site/src/matchup_screen.Say.split_in_one_month: These two have had the same flock, but in different months, and a flock’s eggs change as it ages. To find out, split one flock’s next eggs between them, to hatch in the same month.": "สองตู้นี้เคยฟักไข่จากฝูงเดียวกัน แต่คนละเดือน และไข่จะเปลี่ยนไปตามอายุของฝูง ลองแบ่งไข่รอบหน้าของฝูงเดียวกันเข้าทั้งสองตู้ ให้ฟักออกในเดือนเดียวกัน",
  "site/src/people_screen.Say.admin_warning: An admin can demote or disable any other admin, including you.": "ผู้ดูแลระบบลดบทบาทหรือระงับผู้ดูแลระบบคนอื่นได้ รวมถึงคุณด้วย",
  "site/src/people_screen.Say.change: Change {email}": "แก้ไข {email}",
  "site/src/people_screen.Say.disable: Disable": "ระงับ",
  "site/src/people_screen.Say.disabled: Disabled": "ถูกระงับ",
  "site/src/people_screen.Say.enable: Enable": "เปิดใช้งาน",
  "site/src/people_screen.Say.invitation_sent: Their invitation is on its way.": "กำลังส่งคำเชิญ",
  "site/src/people_screen.Say.invite: Invite": "เชิญ",
  "site/src/people_screen.Say.invite_someone: Invite someone": "เชิญผู้ใช้ใหม่",
  "site/src/people_screen.Say.invited: Invited": "เชิญแล้ว",
  "site/src/people_screen.Say.make: Make {role, select, worker {worker} manager {manager} other {admin}}": "ตั้งเป็น{role, select, worker {พนักงาน} manager {ผู้จัดการ} other {ผู้ดูแลระบบ}}",
  "site/src/people_screen.Say.role: {role, select, worker {Worker} manager {Manager} other {Admin}}": "{role, select, worker {พนักงาน} manager {ผู้จัดการ} other {ผู้ดูแลระบบ}}",
  "site/src/people_screen.Say.subtitle: Workers hand in sheets. Managers review them and see the results.": "พนักงานส่งใบบันทึก ผู้จัดการตรวจและดูผล",
  "site/src/people_screen.Say.their_email: Their email": "อีเมล",
  "site/src/people_screen.Say.their_name: Their name": "ชื่อ",
  "site/src/people_screen.Say.their_role: Their role": "บทบาท",
  "site/src/people_screen.Say.title: People": "ผู้ใช้งาน",
  "site/src/people_screen.Say.withdraw: Withdraw the invitation": "ยกเลิกคำเชิญ",
  "site/src/period_picker.Say.all_time: All time": "ทั้งหมด",
  "site/src/period_picker.Say.last: Last {days, plural, one {day} other {# days}}": "{days, number} วันล่าสุด",
  "site/src/period_picker.Say.period: Period": "ช่วงเวลา",
  "site/src/recovery_table.Say.before: Before": "ก่อนซ่อม",
  "site/src/recovery_table.Say.incubator: Incubator": "ตู้ฟัก",
  "site/src/recovery_table.Say.keeping_up: Keeping up with {count, number} of {all, number}": "ผลไม่ด้อยกว่าใน {count, number} จาก {all, number} คู่",
  "site/src/recovery_table.Say.since: Since": "หลังซ่อม",
  "site/src/recovery_table.Say.title: Did the repair work?": "ซ่อมแล้วได้ผลไหม?",
  "site/src/recovery_table.Say.too_early: Too early to tell": "ยังสรุปไม่ได้",
  "site/src/recovery_table.Say.waiting: First fair hatch on {day}": "รอบแรกที่เทียบได้จะฟักออกวันที่ {day}",
  "site/src/register_screen.Say.add: {kind, select, flock {Add flock} other {Add incubator}}": "{kind, select, flock {เพิ่มฝูง} other {เพิ่มตู้ฟัก}}",
  "site/src/register_screen.Say.cancel: Cancel": "ยกเลิก",
  "site/src/register_screen.Say.change: Edit": "แก้ไข",
  "site/src/register_screen.Say.empty: {kind, select, flock {No flocks yet.} other {No incubators yet.}}": "{kind, select, flock {ยังไม่มีฝูงเป็ด} other {ยังไม่มีตู้ฟัก}}",
  "site/src/register_screen.Say.heading: {kind, select, flock {Flocks} other {Incubators}}": "{kind, select, flock {ฝูงเป็ด} other {ตู้ฟัก}}",
  "site/src/register_screen.Say.name: {kind, select, flock {Flock name} other {Incubator name}}": "{kind, select, flock {ชื่อฝูง} other {ชื่อตู้ฟัก}}",
  "site/src/register_screen.Say.note: {kind, select, flock {Farm or breed} other {Model or room}}": "{kind, select, flock {ฟาร์มหรือสายพันธุ์} other {รุ่นหรือห้อง}}",
  "site/src/register_screen.Say.repairs: Repairs": "การซ่อม",
  "site/src/register_screen.Say.restore: Restore": "นำกลับมาใช้",
  "site/src/register_screen.Say.retire: Retire": "เลิกใช้",
  "site/src/register_screen.Say.retired: Retired": "เลิกใช้แล้ว",
  "site/src/register_screen.Say.save: Save": "บันทึก",
  "site/src/register_screen.Say.subtitle: Workers choose from these when they hand in a sheet.": "พนักงานจะเลือกจากรายการนี้เมื่อส่งใบบันทึก",
  "site/src/register_screen.Say.title: Flocks and incubators": "ฝูงเป็ดและตู้ฟัก",
  "site/src/repairs_screen.Say.cancel: Cancel repair": "ยกเลิกการซ่อม",
  "site/src/repairs_screen.Say.cancelled: Cancelled": "ยกเลิกแล้ว",
  "site/src/repairs_screen.Say.cancelled_by: Cancelled by {person}, {at}": "ยกเลิกโดย {person} เมื่อ {at}",
  "site/src/repairs_screen.Say.confirm: Cancel the repair of {day}?": "ยกเลิกการซ่อมวันที่ {day} ไหม?",
  "site/src/repairs_screen.Say.confirm_detail: It will stay on this list, but the results will be as if it had never been recorded. This can’t be undone.": "รายการนี้จะยังอยู่ในประวัติ แต่ผลการฟักจะคิดเหมือนไม่เคยบันทึกไว้ และย้อนกลับไม่ได้",
  "site/src/repairs_screen.Say.day: Repair date": "วันที่ซ่อม",
  "site/src/repairs_screen.Say.empty: No repairs yet.": "ยังไม่มีการซ่อม",
  "site/src/repairs_screen.Say.keep: Keep it": "เก็บไว้",
  "site/src/repairs_screen.Say.note: What was done": "สิ่งที่ซ่อม",
  "site/src/repairs_screen.Say.record: Record repair": "บันทึกการซ่อม",
  "site/src/repairs_screen.Say.recorded_by: Recorded by {person}, {at}": "บันทึกโดย {person} เมื่อ {at}",
  "site/src/repairs_screen.Say.subtitle: After a repair, a machine is judged afresh. What hatches in the next 27 days was set before it, and enters no comparison.": "หลังซ่อม ตู้จะถูกประเมินใหม่ ถาดที่ฟักออกใน 27 วันถัดมาเข้าฟักก่อนซ่อม จึงไม่นำมาเปรียบเทียบ",
  "site/src/repairs_screen.Say.title: Repairs of {incubator}": "การซ่อมของ {incubator}",
  "site/src/repairs_screen.Say.what_counts: This is only for work that should change how the machine hatches. Don’t record cleaning or routine servicing.": "หน้านี้ใช้บันทึกเฉพาะงานที่น่าจะทำให้ผลการฟักของตู้เปลี่ยนไป ไม่ต้องบันทึกการทำความสะอาดหรือการบำรุงรักษาตามรอบ",
  "site/src/reset_screens.Say.back: Back": "กลับ",
  "site/src/reset_screens.Say.choose: Choose a password": "ตั้งรหัสผ่าน",
  "site/src/reset_screens.Say.email: Email": "อีเมล",
  "site/src/reset_screens.Say.forgot: Forgot your password?": "ลืมรหัสผ่าน?",
  "site/src/reset_screens.Say.new_link: Get a new link": "ขอลิงก์ใหม่",
  "site/src/reset_screens.Say.password: Password": "รหัสผ่าน",
  "site/src/reset_screens.Say.password_is_set: Your password has been set.": "ตั้งรหัสผ่านแล้ว",
  "site/src/reset_screens.Say.send: Send a link": "ส่งลิงก์",
  "site/src/reset_screens.Say.sent: If that address has an account, a link is on its way. We send at most one every ten minutes. If your invitation has expired, ask to be invited again.": "หากอีเมลนี้มีบัญชี เราจะส่งลิงก์ไปให้ โดยส่งได้หนึ่งครั้งทุกสิบนาที หากคำเชิญหมดอายุแล้ว โปรดขอคำเชิญใหม่",
  "site/src/reset_screens.Say.set_password: Set password": "ใช้รหัสผ่านนี้",
  "site/src/reset_screens.Say.sign_in: Sign in with it": "เข้าสู่ระบบด้วยรหัสผ่านนี้",
  "site/src/results_screen.Say.add_register: List your flocks and incubators": "เพิ่มฝูงเป็ดและตู้ฟักของคุณ",
  "site/src/results_screen.Say.empty: No accepted sheets in this period": "ไม่มีใบบันทึกที่อนุมัติแล้วในช่วงนี้",
  "site/src/results_screen.Say.invite: Invite the workers who count the trays": "เชิญพนักงานที่นับไข่",
  "site/src/results_screen.Say.review: Accept the sheets that they hand in": "อนุมัติใบบันทึกที่พนักงานส่งมา",
  "site/src/results_screen.Say.subtitle: {trays, plural, one {# accepted tray} other {# accepted trays}} · {eggs, plural, one {# egg} other {# eggs}} set · {ducklings, plural, one {# duckling} other {# ducklings}}": "อนุมัติแล้ว {trays, number} ถาด · ไข่เข้าฟัก {eggs, number} ฟอง · ลูกเป็ด {ducklings, number} ตัว",
  "site/src/results_screen.Say.title: Results": "ผลการฟัก",
  "site/src/review_screen.Say.accept: Accept": "อนุมัติ",
  "site/src/review_screen.Say.accept_all: Accept all": "อนุมัติทั้งหมด",
  "site/src/review_screen.Say.all_accepted: {count, number} sheets are accepted.": "อนุมัติใบบันทึก {count, number} ใบแล้ว",
  "site/src/review_screen.Say.confirm_all: Accept {count, number} sheets?": "อนุมัติใบบันทึก {count, number} ใบไหม?",
  "site/src/review_screen.Say.counted_by: Counted by {person}": "นับโดย {person}",
  "site/src/review_screen.Say.empty: Nothing is waiting. New sheets appear here as they’re handed in.": "ไม่มีรายการรอตรวจ ใบบันทึกใหม่จะแสดงที่นี่เมื่อมีคนส่ง",
  "site/src/review_screen.Say.more_waiting: {count, plural, one {# more is} other {# more are}} waiting, and will appear here next.": "ยังมีอีก {count, number} ใบที่รอตรวจ ซึ่งจะแสดงที่นี่ต่อไป",
  "site/src/review_screen.Say.queue_changed: The queue has changed since you saw it, so nothing was accepted. Please check it and try again.": "รายการรอตรวจเปลี่ยนไปหลังจากที่คุณเห็น จึงยังไม่ได้อนุมัติใบใดเลย โปรดตรวจสอบแล้วลองอีกครั้ง",
  "site/src/review_screen.Say.subtitle: A sheet counts in the results once you’ve accepted it. The earliest hatches come first.": "ใบบันทึกจะนับรวมในผลเมื่อคุณอนุมัติแล้ว ถาดที่ฟักออกก่อนจะแสดงก่อน",
  "site/src/review_screen.Say.title: Sheets to review": "ใบบันทึกที่รอตรวจ",
  "site/src/review_screen.Say.was_returned: Returned before: {reason}": "เคยถูกส่งกลับ: {reason}",
  "site/src/sheet_form.Say.hand_in: Hand in": "ส่งใบบันทึก",
  "site/src/sheet_form.Say.handed_in: Tray {label} is handed in.": "ส่งถาด {label} แล้ว",
  "site/src/sheet_form.Say.new_subtitle: Fill in one for each tray, once its ducklings are counted.": "กรอกถาดละหนึ่งใบ หลังนับลูกเป็ดเสร็จ",
  "site/src/sheet_form.Say.new_title: New sheet": "ใบบันทึกใหม่",
  "site/src/sheet_form.Say.nothing_listed: A manager has to add a flock and an incubator, under Setup, before sheets can be handed in.": "ผู้จัดการต้องเพิ่มฝูงเป็ดและตู้ฟักในหน้าตั้งค่าก่อน จึงจะส่งใบบันทึกได้",
  "site/src/sheet_parts.Say.origin: {flock} in {incubator}, hatched {day}": "{flock} ใน {incubator} ฟักออกวันที่ {day}",
  "site/src/sheet_parts.Say.returned_by: {person} returned this: {reason}": "{person} ส่งกลับ: {reason}",
  "site/src/sheet_parts.Say.status: {status, select, waiting {Waiting} returned {Returned} withdrawn {Withdrawn} other {Accepted}}": "{status, select, waiting {รอตรวจ} returned {ถูกส่งกลับ} withdrawn {ถอนแล้ว} other {อนุมัติแล้ว}}",
  "site/src/sheet_parts.Say.tray: Tray {label}": "ถาด {label}",
  "site/src/sheet_screen.Say.accepted: {person} accepted it": "{person} อนุมัติ",
  "site/src/sheet_screen.Say.confirm_withdrawal: Withdraw this sheet?": "ถอนใบบันทึกนี้ไหม?",
  "site/src/sheet_screen.Say.correct: Correct": "แก้ไข",
  "site/src/sheet_screen.Say.handed_in: {person} handed it in": "{person} ส่งใบบันทึก",
  "site/src/sheet_screen.Say.history: History": "ประวัติ",
  "site/src/sheet_screen.Say.kept_detail: It has been accepted before, so it will be kept with its history, marked Withdrawn. It won’t count, and nobody can change it again.": "ใบบันทึกนี้เคยได้รับอนุมัติ จึงจะถูกเก็บไว้พร้อมประวัติ โดยมีสถานะถอนแล้ว จะไม่นำมานับ และไม่มีใครแก้ไขได้อีก",
  "site/src/sheet_screen.Say.returned: {person} returned it": "{person} ส่งกลับ",
  "site/src/sheet_screen.Say.withdraw: Withdraw": "ถอนใบบันทึก",
  "site/src/sheet_screen.Say.withdrawal_detail: It will be deleted, along with its history.": "ใบบันทึกและประวัติจะถูกลบ",
  "site/src/sheet_screen.Say.withdrawn: {person} withdrew it": "{person} ถอนใบบันทึก",
  "site/src/sheets_screen.Say.all_sheets: All sheets": "ใบบันทึกทั้งหมด",
  "site/src/sheets_screen.Say.author: Counted by": "ผู้นับ",
  "site/src/sheets_screen.Say.correct: Correct it": "แก้ไข",
  "site/src/sheets_screen.Say.empty: No sheets have been handed in yet.": "ยังไม่มีการส่งใบบันทึก",
  "site/src/sheets_screen.Say.hatch_rate: Fertile hatched": "ฟักออกจากไข่มีเชื้อ",
  "site/src/sheets_screen.Say.label: Tray": "ถาด",
  "site/src/sheets_screen.Say.new_sheet: New sheet": "ใบบันทึกใหม่",
  "site/src/sheets_screen.Say.own_sheets: Your sheets": "ใบบันทึกของคุณ",
  "site/src/sheets_screen.Say.status: Status": "สถานะ",
  "site/src/sheets_screen.Say.was_returned: Tray {label}, hatched {day}, was returned to you.": "ถาด {label} ที่ฟักออกวันที่ {day} ถูกส่งกลับมาให้คุณ",
  "site/src/shell.Say.account: Your account": "บัญชีของคุณ",
  "site/src/shell.Say.compare: Compare": "เปรียบเทียบ",
  "site/src/shell.Say.people: People": "ผู้ใช้งาน",
  "site/src/shell.Say.register: Setup": "ตั้งค่า",
  "site/src/shell.Say.results: Results": "ผลการฟัก",
  "site/src/shell.Say.review: Review": "ตรวจ",
  "site/src/shell.Say.sheets: Sheets": "ใบบันทึก",
  "site/src/shell.Say.sign_out: Sign out": "ออกจากระบบ",
  "site/src/sign_in.Say.ended: Your session has ended.": "หมดเวลาการเข้าสู่ระบบแล้ว",
  "site/src/sign_in.Say.leave: Leave this screen": "ออกจากหน้านี้",
  "site/src/sign_in.Say.sign_in: Sign in": "เข้าสู่ระบบ",
  "site/src/square_screen.Say.about_set_aside: A hatch that’s set aside was inside the machine when it was repaired. It counts here and in the grid, but in no comparison.": "รอบที่กันออกคือรอบที่ไข่อยู่ในตู้ขณะซ่อม ยังนับรวมในหน้านี้และในตาราง แต่ไม่นำมาเปรียบเทียบ",
  "site/src/square_screen.Say.about_timeline: The share of fertile eggs that hatched on each date.": "สัดส่วนไข่มีเชื้อที่ฟักออกในแต่ละวัน",
  "site/src/square_screen.Say.repair: Repair": "ซ่อม",
  "site/src/square_screen.Say.set_aside: Set aside": "กันออก",
  "site/src/square_screen.Say.sheets: See all its sheets": "ดูใบบันทึกทั้งหมด",
  "site/src/square_screen.Say.timeline: Hatch by hatch": "ผลแต่ละรอบ",
  "site/src/square_screen.Say.title: {flock} in {incubator}": "{flock} ใน {incubator}",
  "site/src/square_screen.Say.trays: {count, plural, one {# accepted tray} other {# accepted trays}}": "อนุมัติแล้ว {count, number} ถาด",
  "site/src/tray_fields.Say.broken: Eggs broken": "ไข่แตก",
  "site/src/tray_fields.Say.choose: Choose…": "เลือก…",
  "site/src/tray_fields.Say.hatched: Ducklings hatched": "ลูกเป็ดที่ฟักออก",
  "site/src/tray_fields.Say.hatched_on: Hatch date": "วันที่ฟักออก",
  "site/src/tray_fields.Say.incubator: Incubator": "ตู้ฟัก",
  "site/src/tray_fields.Say.infertile: Infertile removed": "ไข่ไม่มีเชื้อที่คัดออก",
  "site/src/tray_fields.Say.label: Tray label": "รหัสถาด",
  "site/src/tray_fields.Say.no_counts: Fill in the four counts to see the tray.": "กรอกจำนวนทั้งสี่ช่องเพื่อดูภาพถาด",
  "site/src/tray_fields.Say.remark: Remarks (optional)": "หมายเหตุ (ถ้ามี)",
  "site/src/tray_fields.Say.set: Eggs set": "ไข่เข้าฟัก",
  "site/src/tray_fields.Say.too_many: That’s {count, plural, one {# egg} other {# eggs}} more than were set.": "รวมแล้วเกินไข่เข้าฟัก {count, number} ฟอง",
  "site/src/verdicts.Say.behind: {name} is behind": "{name} ต่ำกว่า",
  "site/src/verdicts.Say.between: {name} (between its repairs on {start} and {end})": "{name} (ระหว่างการซ่อมวันที่ {start} กับวันที่ {end})",
  "site/src/verdicts.Say.kept_apart: Kept apart by a repair": "เทียบไม่ได้เพราะมีการซ่อม",
  "site/src/verdicts.Say.level: About level": "ใกล้เคียงกัน",
  "site/src/verdicts.Say.never_in_same_month: Never in the same month": "ไม่เคยฟักในเดือนเดียวกัน",
  "site/src/verdicts.Say.nothing_shared: {kind, select, incubator {No flock in common} other {No incubator in common}}": "{kind, select, incubator {ไม่มีฝูงร่วมกัน} other {ไม่มีตู้ร่วมกัน}}",
  "site/src/verdicts.Say.points: {number} points": "{number} จุด",
  "site/src/verdicts.Say.since: {name} (after its repair on {start})": "{name} (หลังการซ่อมวันที่ {start})",
  "site/src/verdicts.Say.too_early: Too early to tell": "ยังสรุปไม่ได้",
  "site/src/verdicts.Say.until: {name} (before its repair on {end})": "{name} (ก่อนการซ่อมวันที่ {end})",
  "text: (what you haven't saved will be lost)": "(ข้อมูลที่ยังไม่ได้บันทึกจะหายไป)",
  "text: A change made by the previous account may or may not have been saved.": "ไม่แน่ใจว่าการแก้ไขของบัญชีก่อนหน้าบันทึกแล้วหรือไม่",
  "text: A change wasn't kept, because its item has been closed, replaced or removed.": "ไม่ได้เก็บการแก้ไข เพราะรายการนั้นถูกปิด แทนที่ หรือลบไปแล้ว",
  "text: A password has to be 1 to 4,096 bytes.": "รหัสผ่านต้องยาว 1 ถึง 4,096 ไบต์",
  "text: A service that this site needs isn't available. Please try again.": "บริการที่จำเป็นไม่พร้อมใช้งาน โปรดลองอีกครั้ง",
  "text: Another tab is sending this.": "แท็บอื่นกำลังส่งข้อมูลนี้",
  "text: Cancel": "ยกเลิก",
  "text: Choose a flock that's still in use.": "เลือกฝูงที่ยังใช้งานอยู่",
  "text: Choose an incubator that's still in use.": "เลือกตู้ฟักที่ยังใช้งานอยู่",
  "text: Choose one of the options.": "เลือกหนึ่งตัวเลือก",
  "text: Continue here": "ทำต่อที่นี่",
  "text: Discard": "ทิ้ง",
  "text: Discard all of your changes, including the ones that you've just made?": "ทิ้งการแก้ไขทั้งหมด รวมถึงที่เพิ่งแก้ไขไหม?",
  "text: Discard them all": "ทิ้งทั้งหมด",
  "text: Dismiss": "ปิด",
  "text: Done": "เสร็จ",
  "text: Enter a date.": "กรอกวันที่",
  "text: Enter a label of up to 20 characters.": "กรอกรหัสถาด ไม่เกิน 20 ตัวอักษร",
  "text: Enter a name of up to 100 characters.": "กรอกชื่อ ไม่เกิน 100 ตัวอักษร",
  "text: Enter a name of up to 40 characters.": "กรอกชื่อ ไม่เกิน 40 ตัวอักษร",
  "text: Enter a number from 0 to 10,000.": "กรอกจำนวนตั้งแต่ 0 ถึง 10,000",
  "text: Enter a number from 1 to 10,000.": "กรอกจำนวนตั้งแต่ 1 ถึง 10,000",
  "text: Enter a whole number.": "กรอกเป็นจำนวนเต็ม",
  "text: Enter the year in full.": "กรอกปีให้ครบสี่หลัก",
  "text: Infertile, broken and hatched eggs can't add up to more than the eggs set.": "ไข่ไม่มีเชื้อ ไข่แตก และลูกเป็ด รวมกันต้องไม่เกินไข่เข้าฟัก",
  "text: It was saved": "บันทึกแล้ว",
  "text: It wasn't saved": "ยังไม่ได้บันทึก",
  "text: It will keep trying.": "ระบบจะลองต่อไป",
  "text: Keep mine": "ใช้ของฉัน",
  "text: Keep them": "เก็บไว้",
  "text: Keep this to 100 characters.": "กรอกได้ไม่เกิน 100 ตัวอักษร",
  "text: Keep this to 500 characters.": "กรอกได้ไม่เกิน 500 ตัวอักษร",
  "text: Notifications": "การแจ้งเตือน",
  "text: OK": "ตกลง",
  "text: Only a manager can accept or return a sheet.": "เฉพาะผู้จัดการเท่านั้นที่อนุมัติหรือส่งใบบันทึกกลับได้",
  "text: Only a manager can see this.": "เฉพาะผู้จัดการเท่านั้นที่ดูหน้านี้ได้",
  "text: Only an incubator can be repaired.": "บันทึกการซ่อมได้เฉพาะตู้ฟัก",
  "text: Only whoever handed in a sheet can change it.": "เฉพาะผู้ที่ส่งใบบันทึกเท่านั้นที่แก้ไขได้",
  "text: Part of it may have been done, so please check.": "อาจทำไปแล้วบางส่วน โปรดตรวจสอบ",
  "text: Part of this form may not have loaded. Continue anyway?": "แบบฟอร์มอาจโหลดไม่ครบ ทำต่อไหม?",
  "text: Please sign in.": "โปรดเข้าสู่ระบบ",
  "text: Reload": "โหลดใหม่",
  "text: Say what to check, in up to 500 characters.": "ระบุสิ่งที่ต้องตรวจสอบ ไม่เกิน 500 ตัวอักษร",
  "text: Say what was done, in up to 200 characters.": "ระบุสิ่งที่ซ่อม ไม่เกิน 200 ตัวอักษร",
  "text: See it": "ดูข้อมูล",
  "text: Sign in again first.": "โปรดเข้าสู่ระบบอีกครั้งก่อน",
  "text: Signing out. Please keep this page open while your changes are sent.": "กำลังออกจากระบบ โปรดเปิดหน้านี้ไว้ระหว่างส่งข้อมูล",
  "text: Some changes haven't been saved. Sign out anyway?": "มีการแก้ไขที่ยังไม่ได้บันทึก ออกจากระบบเลยไหม?",
  "text: Some of what you typed was missed while the form was busy. Please check the form before you send it.": "ข้อความบางส่วนตกหล่นขณะกำลังส่ง โปรดตรวจแบบฟอร์มก่อนส่ง",
  "text: Something that you sent earlier may not have been saved.": "ข้อมูลที่ส่งก่อนหน้านี้อาจยังไม่ได้บันทึก",
  "text: Something that you sent earlier wasn't saved.": "ข้อมูลที่ส่งก่อนหน้านี้ไม่ได้บันทึก",
  "text: Something wasn't saved, because you were being signed in or out. Please try again.": "บางรายการไม่ได้บันทึก เพราะกำลังเข้าหรือออกจากระบบ โปรดลองอีกครั้ง",
  "text: Something went wrong.": "เกิดข้อผิดพลาด",
  "text: That account has been disabled.": "บัญชีนี้ถูกระงับ",
  "text: That account needs a code to sign in, and this page can't take one.": "บัญชีนี้ต้องใช้รหัสยืนยัน ซึ่งหน้านี้ไม่รองรับ",
  "text: That changed just as you pressed it, so nothing was done. Please check it and press again.": "ข้อมูลเปลี่ยนไปขณะที่คุณกด จึงยังไม่ได้ดำเนินการ โปรดตรวจสอบแล้วกดอีกครั้ง",
  "text: That could be two numbers. Write {whole} or {decimal}.": "อ่านได้สองแบบ โปรดเขียน {whole} หรือ {decimal}",
  "text: That didn't get through, and wasn't saved. Please try again.": "ส่งไม่สำเร็จและไม่ได้บันทึก โปรดลองอีกครั้ง",
  "text: That didn't go through, because this has changed since you saw it. Please check it and try again.": "ไม่สำเร็จ เพราะข้อมูลเปลี่ยนไปหลังจากที่คุณเห็น โปรดตรวจสอบแล้วลองอีกครั้ง",
  "text: That email address already has an account. If it's yours, sign in.": "อีเมลนี้มีบัญชีแล้ว หากเป็นของคุณ โปรดเข้าสู่ระบบ",
  "text: That isn't a valid email address.": "อีเมลไม่ถูกต้อง",
  "text: That isn't a valid name or email address.": "ชื่อหรืออีเมลไม่ถูกต้อง",
  "text: That isn't your current password.": "รหัสผ่านปัจจุบันไม่ถูกต้อง",
  "text: That isn't your password.": "รหัสผ่านไม่ถูกต้อง",
  "text: That name is already on the list.": "มีชื่อนี้ในรายการแล้ว",
  "text: That name or email address already has an account.": "ชื่อหรืออีเมลนี้มีบัญชีแล้ว",
  "text: That name or email address already has an account. If it's yours, sign in.": "ชื่อหรืออีเมลนี้มีบัญชีแล้ว หากเป็นของคุณ โปรดเข้าสู่ระบบ",
  "text: That password is too common.": "รหัสผ่านนี้เดาง่ายเกินไป",
  "text: That sheet has been withdrawn, or isn't yours.": "ใบบันทึกนี้ถูกถอนไปแล้ว หรือไม่ใช่ของคุณ",
  "text: That was saved, but the server's reply was lost. Please reload the page.": "บันทึกแล้ว แต่ไม่ได้รับคำตอบจากเซิร์ฟเวอร์ โปรดโหลดหน้าใหม่",
  "text: That was saved, but this page couldn't be brought up to date. {reason}": "บันทึกแล้ว แต่อัปเดตหน้านี้ไม่ได้ {reason}",
  "text: That was saved, but this page is out of date. Please reload it.": "บันทึกแล้ว แต่หน้านี้ไม่เป็นปัจจุบัน โปรดโหลดใหม่",
  "text: That was the same as your earlier try, so it's been saved only once.": "ข้อมูลเหมือนครั้งก่อน จึงบันทึกเพียงครั้งเดียว",
  "text: That wasn't saved, because the server can't be reached. Please try again.": "ไม่ได้บันทึก เพราะติดต่อเซิร์ฟเวอร์ไม่ได้ โปรดลองอีกครั้ง",
  "text: That wasn't saved, because this has changed since you opened it. Please check it and try again.": "ไม่ได้บันทึก เพราะข้อมูลเปลี่ยนไปหลังจากที่คุณเปิด โปรดตรวจสอบแล้วลองอีกครั้ง",
  "text: That's too long ago. Check the year.": "วันที่เก่าเกินไป โปรดตรวจสอบปี",
  "text: The change that this page was checking on was saved after all.": "การแก้ไขที่กำลังตรวจสอบนั้นบันทึกเรียบร้อยแล้ว",
  "text: The form that you sent before this page loaded was saved.": "แบบฟอร์มที่ส่งก่อนโหลดหน้านี้บันทึกแล้ว",
  "text: The form was busy, so it didn't take what you typed: “{text}”": "แบบฟอร์มกำลังส่งอยู่ จึงไม่ได้รับข้อความ “{text}”",
  "text: The form was busy, so your last press didn't count.": "แบบฟอร์มกำลังส่งอยู่ การกดครั้งล่าสุดจึงไม่มีผล",
  "text: The hatch date can't be after today.": "วันที่ฟักออกต้องไม่เกินวันนี้ หากกรอกปี พ.ศ. ให้เปลี่ยนเป็น ค.ศ.",
  "text: The password is too long. It can be at most {count} bytes.": "รหัสผ่านยาวเกินไป ต้องไม่เกิน {count} ไบต์",
  "text: The password is too long. It can have at most {count} characters.": "รหัสผ่านยาวเกินไป ต้องไม่เกิน {count} ตัวอักษร",
  "text: The password is too short. It needs at least {count} characters.": "รหัสผ่านสั้นเกินไป ต้องมีอย่างน้อย {count} ตัวอักษร",
  "text: The repair date can't be after today.": "วันที่ซ่อมต้องไม่เกินวันนี้ หากกรอกปี พ.ศ. ให้เปลี่ยนเป็น ค.ศ.",
  "text: The server can't be reached. Please try again.": "ติดต่อเซิร์ฟเวอร์ไม่ได้ โปรดลองอีกครั้ง",
  "text: The server didn't answer. Please try again.": "เซิร์ฟเวอร์ไม่ตอบ โปรดลองอีกครั้ง",
  "text: The server isn't answering, so your change may not have been saved. This page will keep checking.": "เซิร์ฟเวอร์ไม่ตอบ การแก้ไขจึงอาจยังไม่ได้บันทึก ระบบจะตรวจสอบต่อไป",
  "text: The server refused that.": "เซิร์ฟเวอร์ปฏิเสธคำขอ",
  "text: The server refused to sign you out, so you may still be signed in.": "เซิร์ฟเวอร์ปฏิเสธการออกจากระบบ คุณอาจยังอยู่ในระบบ",
  "text: There have been too many attempts. Try again later.": "ลองหลายครั้งเกินไป โปรดรอสักครู่แล้วลองใหม่",
  "text: There have been too many tries. Please wait a while, and try again.": "ลองหลายครั้งเกินไป โปรดรอสักครู่แล้วลองใหม่",
  "text: There's nothing at this address.": "ไม่พบหน้านี้",
  "text: These couldn't be put back:": "นำข้อมูลเหล่านี้กลับมาไม่ได้:",
  "text: This browser is too old for this page, so parts of it may not work.": "เบราว์เซอร์นี้เก่าเกินไป บางส่วนอาจใช้งานไม่ได้",
  "text: This changed to “{text}” while you were editing.": "ข้อมูลนี้เปลี่ยนเป็น “{text}” ระหว่างที่คุณแก้ไข",
  "text: This changed while you were editing.": "ข้อมูลนี้เปลี่ยนไประหว่างที่คุณแก้ไข",
  "text: This device can't store all of your changes, so keep this page open.": "อุปกรณ์นี้เก็บการแก้ไขได้ไม่ครบ โปรดเปิดหน้านี้ไว้",
  "text: This form hasn't finished loading. Please try again.": "แบบฟอร์มยังโหลดไม่เสร็จ โปรดลองอีกครั้ง",
  "text: This incubator already has a repair on that date.": "ตู้นี้มีบันทึกการซ่อมในวันนั้นแล้ว",
  "text: This is required.": "ต้องกรอกช่องนี้",
  "text: This isn't valid.": "ข้อมูลไม่ถูกต้อง",
  "text: This link has been used or has expired.": "ลิงก์นี้ถูกใช้ไปแล้วหรือหมดอายุ",
  "text: This may already have been saved. Please check once you have a connection, and then say which.": "อาจบันทึกไปแล้ว โปรดตรวจสอบเมื่อเชื่อมต่อได้ แล้วเลือกคำตอบ",
  "text: This may or may not have been saved. Please check.": "ไม่แน่ใจว่าบันทึกแล้วหรือไม่ โปรดตรวจสอบ",
  "text: This page changed as it loaded, so nothing was done. Please try again.": "หน้านี้เปลี่ยนไประหว่างโหลด จึงยังไม่ได้ดำเนินการ โปรดลองอีกครั้ง",
  "text: This page changed before you could answer “{text}”": "หน้านี้เปลี่ยนไปก่อนที่คุณจะตอบ “{text}”",
  "text: This page couldn't be brought up to date. It will keep trying.": "อัปเดตหน้านี้ไม่ได้ ระบบจะลองต่อไป",
  "text: This page did not load fully.": "หน้านี้โหลดไม่ครบ",
  "text: This page has changed, and your text may not have been saved. You had typed: “{text}”": "หน้านี้เปลี่ยนไป ข้อความของคุณอาจไม่ได้บันทึก คุณพิมพ์ไว้ว่า “{text}”",
  "text: This page is finding out whether this was saved.": "กำลังตรวจสอบว่าบันทึกแล้วหรือไม่",
  "text: This page is out of date. Please reload it.": "หน้านี้ไม่เป็นปัจจุบัน โปรดโหลดใหม่",
  "text: This repair has already been cancelled.": "การซ่อมนี้ถูกยกเลิกไปแล้ว",
  "text: This sheet has already been accepted.": "ใบบันทึกนี้อนุมัติไปแล้ว",
  "text: This sheet has already been returned.": "ใบบันทึกนี้ถูกส่งกลับไปแล้ว",
  "text: This sheet has been accepted, so it can't be changed.": "ใบบันทึกนี้อนุมัติแล้ว จึงแก้ไขไม่ได้",
  "text: This sheet has been changed too many times. Withdraw it, and hand in a new one.": "ใบบันทึกนี้ถูกแก้ไขหลายครั้งเกินไป โปรดถอนใบนี้ แล้วส่งใบใหม่",
  "text: This sheet has been withdrawn, so it can't be changed.": "ใบบันทึกนี้ถูกถอนแล้ว จึงแก้ไขไม่ได้",
  "text: This site can't send email yet.": "เว็บไซต์นี้ยังส่งอีเมลไม่ได้",
  "text: This site has no room to save that. Please try again later.": "พื้นที่จัดเก็บของเว็บไซต์เต็ม โปรดลองใหม่ภายหลัง",
  "text: This tray already has a sheet, for that incubator and date.": "ถาดนี้มีใบบันทึกของตู้และวันที่นี้อยู่แล้ว",
  "text: This wasn't saved. Please send it again.": "ยังไม่ได้บันทึก โปรดส่งอีกครั้ง",
  "text: This wasn't sent, because what you sent before may have been saved.": "ไม่ได้ส่ง เพราะที่ส่งไปก่อนหน้านี้อาจบันทึกแล้ว",
  "text: This wasn't sent, because you've continued it in another tab.": "ไม่ได้ส่ง เพราะคุณทำต่อในแท็บอื่นแล้ว",
  "text: Those details don't match an account.": "อีเมลหรือรหัสผ่านไม่ถูกต้อง",
  "text: Use theirs": "ใช้ของอีกฝ่าย",
  "text: Waiting for the server. Please keep this page open.": "กำลังรอเซิร์ฟเวอร์ โปรดเปิดหน้านี้ไว้",
  "text: What you had typed here has been put back.": "นำข้อความที่คุณพิมพ์ไว้กลับมาแล้ว",
  "text: You aren't allowed to do that.": "คุณไม่มีสิทธิ์ทำรายการนี้",
  "text: You don't have enough storage left for that.": "พื้นที่จัดเก็บของคุณไม่พอ",
  "text: You removed a row.": "คุณลบไปหนึ่งแถว",
  "text: You sign in with your organization's account, so you can't add another way to sign in.": "คุณเข้าสู่ระบบด้วยบัญชีขององค์กร จึงเพิ่มวิธีเข้าสู่ระบบอื่นไม่ได้",
  "text: You typed this earlier, and it hasn't been saved.": "คุณพิมพ์ไว้ก่อนหน้านี้ และยังไม่ได้บันทึก",
  "text: You typed this in another tab, and it hasn't been saved.": "คุณพิมพ์ไว้ในแท็บอื่น และยังไม่ได้บันทึก",
  "text: You're signed in now. Please try again.": "เข้าสู่ระบบแล้ว โปรดลองอีกครั้ง",
  "text: You're signed out on this device. Waiting for the server.": "ออกจากระบบบนอุปกรณ์นี้แล้ว กำลังรอเซิร์ฟเวอร์",
  "text: Your changes couldn't be saved on this device.": "บันทึกการเปลี่ยนแปลงลงในอุปกรณ์นี้ไม่ได้",
  "text: Your earlier try may have been saved, so this one wasn't sent. Please check, and try again if you still need to.": "ครั้งก่อนอาจบันทึกไปแล้ว จึงไม่ได้ส่งครั้งนี้ โปรดตรวจสอบ แล้วลองใหม่หากจำเป็น",
  "text: Your earlier try was saved, so this one wasn't sent. Please check.": "ครั้งก่อนบันทึกแล้ว จึงไม่ได้ส่งครั้งนี้ โปรดตรวจสอบ",
  "text: Your last change may not have been saved before you left. Please check.": "การแก้ไขล่าสุดอาจไม่ได้บันทึกก่อนที่คุณจะออกไป โปรดตรวจสอบ",
  "text: Your last change wasn't saved before you left.": "การแก้ไขล่าสุดไม่ได้บันทึกก่อนที่คุณจะออกไป",
  "text: {reason} An earlier try may have been saved, so please check.": "{reason} ครั้งก่อนอาจบันทึกไปแล้ว โปรดตรวจสอบ"
}
