{
  "deps/extra/data_table/data_table.Say.table_ascending: {column}, ascending": "{column}، تصاعديًا",
  "deps/extra/data_table/data_table.Say.table_blank: (blank)": "(فارغ)",
  "deps/extra/data_table/data_table.Say.table_clear_filters: Clear filters": "مسح التصفية",
  "deps/extra/data_table/data_table.Say.table_clear_selection: Clear selection": "إلغاء التحديد",
  "deps/extra/data_table/data_table.Say.table_columns: Columns": "الأعمدة",
  "deps/extra/data_table/data_table.Say.table_descending: {column}, descending": "{column}، تنازليًا",
  "deps/extra/data_table/data_table.Say.table_filter: Filter by {column}": "تصفية حسب {column}",
  "deps/extra/data_table/data_table.Say.table_filter_in_use: Filter by {column} ({count, number})": "تصفية حسب {column} ({count, number})",
  "deps/extra/data_table/data_table.Say.table_loading: Loading…": "جارٍ التحميل…",
  "deps/extra/data_table/data_table.Say.table_no: No": "لا",
  "deps/extra/data_table/data_table.Say.table_no_matches: No results": "لا توجد نتائج",
  "deps/extra/data_table/data_table.Say.table_no_matches_hint: Try other words, or fewer filters.": "جرّب كلمات أخرى، أو قلّل التصفية.",
  "deps/extra/data_table/data_table.Say.table_no_rows: Nothing here yet": "لا شيء هنا بعد",
  "deps/extra/data_table/data_table.Say.table_number: {n, number}": "{n, number}",
  "deps/extra/data_table/data_table.Say.table_page_size: Rows per page": "عدد الصفوف في الصفحة",
  "deps/extra/data_table/data_table.Say.table_reset: Reset": "إعادة ضبط",
  "deps/extra/data_table/data_table.Say.table_resize: Resize {column}": "تغيير عرض {column}",
  "deps/extra/data_table/data_table.Say.table_search: Search": "بحث",
  "deps/extra/data_table/data_table.Say.table_select_all: Select all {total, number}": "تحديد الكل ({total, number})",
  "deps/extra/data_table/data_table.Say.table_select_page: Select all rows shown": "تحديد كل الصفوف المعروضة",
  "deps/extra/data_table/data_table.Say.table_select_row: Select {row}": "تحديد {row}",
  "deps/extra/data_table/data_table.Say.table_selected: {count, number} of {total, number} selected": "المحدد {count, number} من {total, number}",
  "deps/extra/data_table/data_table.Say.table_showing: {first, number}–{last, number} of {total, number}": "{first, number}–{last, number} من {total, number}",
  "deps/extra/data_table/data_table.Say.table_sort: Sort by": "ترتيب حسب",
  "deps/extra/data_table/data_table.Say.table_sort_rank: {column}, sort {rank, number}": "{column}، الترتيب {rank, number}",
  "deps/extra/data_table/data_table.Say.table_unsorted: Default order": "الترتيب الأصلي",
  "deps/extra/data_table/data_table.Say.table_yes: Yes": "نعم",
  "deps/extra/data_table/pagination.Say.pagination_next: Next page": "الصفحة التالية",
  "deps/extra/data_table/pagination.Say.pagination_number: {page, number}": "{page, number}",
  "deps/extra/data_table/pagination.Say.pagination_page: Page {page, number}": "الصفحة {page, number}",
  "deps/extra/data_table/pagination.Say.pagination_pages: Pages": "الصفحات",
  "deps/extra/data_table/pagination.Say.pagination_previous: Previous page": "الصفحة السابقة",
  "deps/extra/diff_view/diff_view.Say.added: Added": "أُضيف",
  "deps/extra/diff_view/diff_view.Say.blank_line: Blank line": "سطر فارغ",
  "deps/extra/diff_view/diff_view.Say.bold: Bold": "خط عريض",
  "deps/extra/diff_view/diff_view.Say.bullet: {level, plural, =1 {Bulleted item} other {Level # bulleted item}}": "بند من المستوى {level, number}",
  "deps/extra/diff_view/diff_view.Say.changed_count: {count, plural, =0 {No changes} one {# paragraph changed} other {# paragraphs changed}}": "{count, plural, =0 {لا توجد تغييرات} one {تغيّرت فقرة واحدة} two {تغيّرت فقرتان} few {تغيّرت # فقرات} many {تغيّرت # فقرة} other {تغيّرت # فقرة}}",
  "deps/extra/diff_view/diff_view.Say.code: Code": "الرمز",
  "deps/extra/diff_view/diff_view.Say.counts: {added, number} added, {removed, number} removed": "المضاف {added, number}، والمحذوف {removed, number}",
  "deps/extra/diff_view/diff_view.Say.deleted_file: Deleted": "محذوف",
  "deps/extra/diff_view/diff_view.Say.file_count: {count, plural, one {# file} other {# files}}": "الملفات: {count, number}",
  "deps/extra/diff_view/diff_view.Say.heading: {level, plural, =1 {Heading} other {Level # heading}}": "عنوان من المستوى {level, number}",
  "deps/extra/diff_view/diff_view.Say.inline_layout: Inline": "في عمود واحد",
  "deps/extra/diff_view/diff_view.Say.italic: Italic": "خط مائل",
  "deps/extra/diff_view/diff_view.Say.joined: Paragraphs joined": "دُمجت الفقرات",
  "deps/extra/diff_view/diff_view.Say.kind_changed: {old_kind} changed to {new_kind}": "تغيير {old_kind} إلى {new_kind}",
  "deps/extra/diff_view/diff_view.Say.layout: Layout": "طريقة العرض",
  "deps/extra/diff_view/diff_view.Say.link: Link to {address}": "رابط إلى {address}",
  "deps/extra/diff_view/diff_view.Say.mark_added: {mark} added": "إضافة {mark}",
  "deps/extra/diff_view/diff_view.Say.mark_removed: {mark} removed": "حذف {mark}",
  "deps/extra/diff_view/diff_view.Say.moved_away: Moved from here": "نُقل من هنا",
  "deps/extra/diff_view/diff_view.Say.moved_here: Moved to here": "نُقل إلى هنا",
  "deps/extra/diff_view/diff_view.Say.new_file: New": "جديد",
  "deps/extra/diff_view/diff_view.Say.no_changes: No changes": "لا توجد تغييرات",
  "deps/extra/diff_view/diff_view.Say.no_newline: No newline at the end": "لا يوجد سطر جديد في النهاية",
  "deps/extra/diff_view/diff_view.Say.not_a_patch: This text isn't a patch that can be shown.": "لا يمكن عرض هذا النص على أنه تغييرات.",
  "deps/extra/diff_view/diff_view.Say.numbered: {level, plural, =1 {Numbered item} other {Level # numbered item}}": "بند مرقّم من المستوى {level, number}",
  "deps/extra/diff_view/diff_view.Say.old_label: (was {label})": "(كان {label})",
  "deps/extra/diff_view/diff_view.Say.paragraph: Paragraph": "فقرة",
  "deps/extra/diff_view/diff_view.Say.paragraph_added: {kind} added": "إضافة {kind}",
  "deps/extra/diff_view/diff_view.Say.paragraph_removed: {kind} removed": "حذف {kind}",
  "deps/extra/diff_view/diff_view.Say.quote: Quote": "اقتباس",
  "deps/extra/diff_view/diff_view.Say.removed: Removed": "حُذف",
  "deps/extra/diff_view/diff_view.Say.side_by_side: Side by side": "جنبًا إلى جنب",
  "deps/extra/diff_view/diff_view.Say.space_added: Space added": "أُضيفت مسافة",
  "deps/extra/diff_view/diff_view.Say.space_changed: Kind of space changed": "تغيّر نوع المسافة",
  "deps/extra/diff_view/diff_view.Say.space_removed: Space removed": "حُذفت مسافة",
  "deps/extra/diff_view/diff_view.Say.split: Paragraph split": "قُسّمت الفقرة",
  "deps/extra/diff_view/diff_view.Say.strikethrough: Strikethrough": "شطب",
  "deps/extra/diff_view/diff_view.Say.underline: Underline": "تسطير",
  "deps/extra/diff_view/diff_view.Say.unfold: Show {count, number} unchanged lines": "عرض الأسطر التي لم تتغير ({count, number})",
  "deps/extra/diff_view/diff_view.Say.unfold_paragraphs: Show {count, number} unchanged paragraphs": "عرض الفقرات التي لم تتغير ({count, number})",
  "deps/extra/diff_view/diff_view.Say.whole_text: Show the whole text": "عرض النص كله",
  "document: Masael": "مسائل",
  "site/src/account_screen.Say.change_password: Change password": "تغيير كلمة المرور",
  "site/src/account_screen.Say.changed: Your password has been changed.": "تم تغيير كلمة المرور.",
  "site/src/account_screen.Say.current_password: Current password": "كلمة المرور الحالية",
  "site/src/account_screen.Say.new_password: New password": "كلمة المرور الجديدة",
  "site/src/account_screen.Say.title: Your account": "حسابك",
  "site/src/app.Say.home: Back to the start": "العودة إلى البداية",
  "site/src/author_actions.Say.delete: Delete": "حذف",
  "site/src/author_actions.Say.delete_it: Delete this exercise? That can't be undone.": "هل تريد حذف هذا التمرين؟ لا يمكن التراجع عن ذلك.",
  "site/src/author_actions.Say.duplicate: Make a copy": "إنشاء نسخة",
  "site/src/author_actions.Say.more: More": "المزيد",
  "site/src/author_actions.Say.revise: Revise": "تعديل",
  "site/src/author_actions.Say.submit: Send for review": "إرسال للمراجعة",
  "site/src/author_actions.Say.submitted: It's now with the editors.": "وصل التمرين إلى المحررين.",
  "site/src/catalog_screen.Say.all_topics: All": "الكل",
  "site/src/catalog_screen.Say.best: Best: {right, number} of {total, number}": "الأفضل: {right, number} من {total, number}",
  "site/src/catalog_screen.Say.no_matches: No exercise matches that.": "لا يوجد تمرين يطابق بحثك.",
  "site/src/catalog_screen.Say.nothing_published: Nothing has been published yet. Exercises appear here once a tutor has written them and an editor has approved them.": "لم يُنشر شيء بعد. تظهر التمارين هنا بعد أن يكتبها معلم ويعتمدها محرر.",
  "site/src/catalog_screen.Say.practice_this: Start {title}": "ابدأ {title}",
  "site/src/catalog_screen.Say.resume: Continue": "أكمل",
  "site/src/catalog_screen.Say.resume_this: Continue {title}": "أكمل {title}",
  "site/src/catalog_screen.Say.search_hint: Search by title or tutor": "ابحث بالعنوان أو المعلم",
  "site/src/catalog_screen.Say.start: Start": "ابدأ",
  "site/src/catalog_screen.Say.subtitle: Each round draws up to ten questions, and explains every mistake.": "في كل جولة حتى عشرة أسئلة، مع شرح لكل خطأ.",
  "site/src/catalog_screen.Say.title: What will you practice today?": "علامَ ستتدرب اليوم؟",
  "site/src/catalog_screen.Say.topics_label: Topics": "الموضوعات",
  "site/src/check_report.Say.next: Next combination": "الحالة التالية",
  "site/src/check_report.Say.not_yet: Before the combinations can be tried": "قبل تجربة الحالات",
  "site/src/check_report.Say.place: {number, number} of {total, number}": "{number, number} من {total, number}",
  "site/src/check_report.Say.previous: Previous combination": "الحالة السابقة",
  "site/src/check_report.Say.tried: {total, plural, one {# combination} other {# combinations}} tried, {held, number} held back": "الحالات المجرّبة: {total, number}، والمستبعدة: {held, number}",
  "site/src/check_report.Say.usable: {count, plural, =0 {No usable questions} one {# usable question} other {# usable questions}}": "{count, plural, zero {لا توجد أسئلة صالحة} one {سؤال واحد صالح} two {سؤالان صالحان} few {# أسئلة صالحة} many {# سؤالًا صالحًا} other {# سؤال صالح}}",
  "site/src/choice_row.Say.right: Right": "صحيح",
  "site/src/choice_row.Say.wrong: Wrong": "خطأ",
  "site/src/class_homework.Say.cancel_homework: Cancel the homework": "إلغاء الواجب",
  "site/src/class_homework.Say.cancel_it: Cancel {title}? Its marks leave the markbook for good. Students keep their rounds.": "هل تلغي {title}؟ تُحذف درجاته من دفتر الدرجات نهائيًا، وتبقى للطلاب جولاتهم.",
  "site/src/class_homework.Say.cancel_this: Cancel {title}": "إلغاء {title}",
  "site/src/class_homework.Say.due: Due": "موعد التسليم",
  "site/src/class_homework.Say.hint: Each member gets their own draw of questions, and one go at them.": "لكل عضو أسئلة تُسحب له وحده، ومحاولة واحدة فيها.",
  "site/src/class_homework.Say.homework: Homework": "الواجبات",
  "site/src/class_homework.Say.mistakes: Mistakes": "الأخطاء",
  "site/src/class_homework.Say.mistakes_in: Mistakes in {title}": "الأخطاء في {title}",
  "site/src/class_homework.Say.nothing_set: You haven't set this class any homework.": "لم تحدّد لهذا الفصل أي واجب.",
  "site/src/class_homework.Say.questions: Questions": "الأسئلة",
  "site/src/class_homework.Say.set_homework: Set homework": "حدّد واجبًا",
  "site/src/class_homework.Say.set_it: Set it": "أرسل الواجب",
  "site/src/class_screen.Say.code: Students join with the code": "ينضم الطلاب بالرمز",
  "site/src/class_screen.Say.delete_class: Delete the class": "حذف الفصل",
  "site/src/class_screen.Say.delete_it: Delete this class, and cancel all of its homework? That can't be undone.": "هل تحذف هذا الفصل وتلغي كل واجباته؟ لا يمكن التراجع عن ذلك.",
  "site/src/class_screen.Say.markbook: Markbook": "دفتر الدرجات",
  "site/src/class_screen.Say.members: Members": "الأعضاء",
  "site/src/class_screen.Say.name: Name": "الاسم",
  "site/src/class_screen.Say.no_members: Nobody has joined yet. Give your students the code.": "لم ينضم أحد بعد. أعطِ طلابك الرمز.",
  "site/src/class_screen.Say.remove: Remove": "إخراج",
  "site/src/class_screen.Say.remove_it: Remove {name}? They can rejoin unless you also replace the code.": "هل تُخرج {name} من الفصل؟ يمكنه الانضمام من جديد ما لم تغيّر الرمز أيضًا.",
  "site/src/class_screen.Say.remove_this: Remove {name}": "إخراج {name}",
  "site/src/class_screen.Say.rename: Rename": "تغيير الاسم",
  "site/src/class_screen.Say.replace_code: Replace the code": "تغيير الرمز",
  "site/src/class_screen.Say.replace_it: Replace the code? The old one stops working, and members stay.": "هل تغيّر الرمز؟ يتوقف الرمز القديم عن العمل، ويبقى الأعضاء.",
  "site/src/class_screen.Say.save: Save": "حفظ",
  "site/src/classes_screen.Say.code: Class code": "رمز الفصل",
  "site/src/classes_screen.Say.create: Make a class": "أنشئ فصلًا",
  "site/src/classes_screen.Say.find: Find the class": "ابحث عن الفصل",
  "site/src/classes_screen.Say.join: Join the class": "انضم إلى الفصل",
  "site/src/classes_screen.Say.joined: Classes that you're in": "الفصول التي انضممت إليها",
  "site/src/classes_screen.Say.leave: Leave": "مغادرة",
  "site/src/classes_screen.Say.leave_it: Leave {name}? You keep your rounds, and its tutor no longer sees them.": "هل تغادر {name}؟ تبقى جولاتك لك، ولا يراها معلم الفصل بعد ذلك.",
  "site/src/classes_screen.Say.leave_this: Leave {name}": "مغادرة {name}",
  "site/src/classes_screen.Say.members: {count, plural, =0 {No members} one {# member} other {# members}}": "{count, plural, zero {لا أعضاء} one {عضو واحد} two {عضوان} few {# أعضاء} many {# عضوًا} other {# عضو}}",
  "site/src/classes_screen.Say.new_name: New class's name": "اسم الفصل الجديد",
  "site/src/classes_screen.Say.none_joined: To get a tutor's homework, ask them for their class's code.": "لتصلك واجبات معلمك، اطلب منه رمز فصله.",
  "site/src/classes_screen.Say.none_taught: Make a class, and give its code to your students.": "أنشئ فصلًا، وأعطِ طلابك رمزه.",
  "site/src/classes_screen.Say.run_by: Taught by {tutor}": "المعلم: {tutor}",
  "site/src/classes_screen.Say.taught: Classes that you teach": "الفصول التي تدرّسها",
  "site/src/classes_screen.Say.title: Classes": "الفصول",
  "site/src/classes_screen.Say.warning: If you join, this tutor will see your name and your homework answers. Your practice stays private.": "إن انضممت فسيرى هذا المعلم اسمك وإجاباتك في الواجبات. أما تدريبك فيبقى خاصًا بك.",
  "site/src/classes_screen.Say.welcome: You're in the class. Its homework is on your Practice screen.": "انضممت إلى الفصل. تجد واجباته في صفحة «تدرّب».",
  "site/src/editor_screens.Say.cancel: Cancel": "إلغاء",
  "site/src/editor_screens.Say.edit_subtitle: Students won't see your changes until an editor has published them.": "لن يرى الطلاب تعديلاتك حتى ينشرها محرر.",
  "site/src/editor_screens.Say.edit_title: Revise the exercise": "تعديل التمرين",
  "site/src/editor_screens.Say.from_example: Start from an example": "ابدأ من مثال",
  "site/src/editor_screens.Say.live_check: Live check": "الفحص المباشر",
  "site/src/editor_screens.Say.new_title: New exercise": "تمرين جديد",
  "site/src/editor_screens.Say.out_of_range: Give each blank two whole numbers of up to five digits, and shorten any text that's too long.": "اكتب لكل فراغ عددين صحيحين لا يزيد كل منهما على خمسة أرقام، واختصر أي نص طويل.",
  "site/src/editor_screens.Say.replace: Replace": "استبدال",
  "site/src/editor_screens.Say.replace_typing: Replace what you've typed with this example?": "هل تريد وضع هذا المثال مكان ما كتبته؟",
  "site/src/editor_screens.Say.save: Save draft": "حفظ المسودة",
  "site/src/exercise_screen.Say.byline: Revision {revision, number} by {author}": "الإصدار {revision, number}، من إعداد {author}",
  "site/src/exercise_screen.Say.combinations: All combinations": "كل الحالات",
  "site/src/exercise_screen.Say.not_published: Students' answers are counted here while the exercise is published.": "تُحصى إجابات الطلاب هنا ما دام التمرين منشورًا.",
  "site/src/exercise_screen.Say.note_from: Note from {editor}:": "ملاحظة من {editor}:",
  "site/src/exercise_screen.Say.report: Check": "الفحص",
  "site/src/exercise_screen.Say.results: Results": "النتائج",
  "site/src/exercise_screen.Say.source: Formulas": "الصيغ",
  "site/src/exercise_table.Say.author: Tutor": "المعلم",
  "site/src/exercise_table.Say.changed: Changed": "آخر تغيير",
  "site/src/exercise_table.Say.exercise: Exercise": "التمرين",
  "site/src/exercise_table.Say.status: Status": "الوضع",
  "site/src/exercise_table.Say.students_get: Students get": "المتاح للطلاب",
  "site/src/exercises_screen.Say.add: New exercise": "تمرين جديد",
  "site/src/exercises_screen.Say.nothing_yet: You haven't written an exercise yet. There are examples to start from.": "لم تكتب تمرينًا بعد. هناك أمثلة يمكنك البدء منها.",
  "site/src/exercises_screen.Say.subtitle: Write a question once, with blanks, and get every good version of it.": "اكتب السؤال مرة واحدة بفراغات، واحصل على كل صوره الصالحة.",
  "site/src/exercises_screen.Say.title: My exercises": "تماريني",
  "site/src/explain.Say.backward_range: Its first number is above its last.": "عدده الأول أكبر من عدده الأخير.",
  "site/src/explain.Say.bad_name: Name it with letters only.": "سمّه بالحروف فقط.",
  "site/src/explain.Say.bad_number: “{digits}” can't be used. A number can have nine digits, with up to three after the point.": "لا يمكن استخدام «{digits}». للعدد تسعة أرقام على الأكثر، منها حتى ثلاثة بعد العلامة العشرية.",
  "site/src/explain.Say.empty: A formula is needed here.": "اكتب صيغة هنا.",
  "site/src/explain.Say.missing: This still has to be filled in.": "لم يُكتب هذا بعد.",
  "site/src/explain.Say.missing_operator: A sign is missing. To multiply, write 2 * a.": "هناك علامة ناقصة. للضرب اكتب ٢ × أ.",
  "site/src/explain.Say.repeated_name: Another blank has that name.": "هناك فراغ آخر بهذا الاسم.",
  "site/src/explain.Say.too_complex: The formula has too many steps.": "خطوات الصيغة أكثر من المسموح.",
  "site/src/explain.Say.too_many_combinations: These make over {limit, number} combinations. Narrow a range.": "ينتج عن هذا أكثر من {limit, number} حالة. ضيّق مدى أحد الفراغات.",
  "site/src/explain.Say.unchecked_division: Put this division in square brackets, or what it divides by in braces, so that it can be checked for zero.": "ضع هذه القسمة بين قوسين مربعين، أو المقسوم عليه بين قوسي مجموعة، للتأكد من أنه ليس صفرًا.",
  "site/src/explain.Say.unclosed: A “{sign}” is never closed.": "القوس «{sign}» لم يُغلق.",
  "site/src/explain.Say.unexpected: “{sign}” doesn't belong there.": "«{sign}» في غير موضعه.",
  "site/src/explain.Say.unfinished: The formula stops too soon.": "الصيغة غير مكتملة.",
  "site/src/explain.Say.unknown_name: There's no blank called “{blank}”.": "لا يوجد فراغ اسمه «{blank}».",
  "site/src/flaws.Say.ambiguous: Reads the same as one with a different answer": "نصه يطابق سؤالًا له إجابة مختلفة",
  "site/src/flaws.Say.bad_power: {place} has 0^0, or an exponent that isn't whole": "صفر أس صفر، أو أس كسري، في {place}",
  "site/src/flaws.Say.divides_by_zero: {place} divides by zero": "قسمة على صفر في {place}",
  "site/src/flaws.Say.equal_choices: {earlier} and {later} are equal": "{earlier} و{later} لهما القيمة نفسها",
  "site/src/flaws.Say.long_decimal: {place} needs over three decimal places": "قيمة {place} تحتاج أكثر من ثلاثة أرقام عشرية",
  "site/src/flaws.Say.negative: {place} is negative": "قيمة {place} سالبة",
  "site/src/flaws.Say.not_whole: {place} isn't a whole number": "قيمة {place} ليست عددًا صحيحًا",
  "site/src/flaws.Say.repeated: Reads the same as an earlier question": "نصه يطابق سؤالًا سابقًا",
  "site/src/flaws.Say.rounded_alike: {earlier} and {later} are equal after rounding": "{earlier} و{later} لهما القيمة نفسها بعد التقريب",
  "site/src/flaws.Say.run_together: Two numbers run together in {place}. Put a comma between them, or use one formula, such as '{10*a + b}'": "عددان متلاصقان في {place}. ضع بينهما فاصلة، أو استخدم صيغة واحدة، مثل '{١٠ × أ + ب}'",
  "site/src/flaws.Say.stray_zero: Shows a zero, and “{setting}” is off": "يظهر فيه صفر، وخيار «{setting}» غير مفعّل",
  "site/src/flaws.Say.too_large: {place} needs a number of over nine digits": "عدد يزيد على تسعة أرقام في {place}",
  "site/src/flaws.Say.unmet_condition: Condition {number, number} isn't met": "الشرط {number, number} غير متحقق",
  "site/src/flaws.Say.usable: Usable": "صالح",
  "site/src/homework_list.Say.answered: {count, number} of {size, number} answered": "المُجاب {count, number} من {size, number}",
  "site/src/homework_list.Say.can_finish: An editor has withdrawn this exercise. You can still finish your round.": "أوقف أحد المحررين نشر هذا التمرين. ما زال بإمكانك إكمال جولتك.",
  "site/src/homework_list.Say.cannot_start: An editor has withdrawn this exercise, so the homework can't be started.": "أوقف أحد المحررين نشر هذا التمرين، فلا يمكن بدء الواجب.",
  "site/src/homework_list.Say.overdue: Overdue": "فات موعده",
  "site/src/homework_list.Say.resume_this: Continue the homework {title}": "أكمل واجب {title}",
  "site/src/homework_list.Say.start_this: Start the homework {title}": "ابدأ واجب {title}",
  "site/src/homework_list.Say.title: Your homework": "واجباتك",
  "site/src/homework_screens.Say.back: Back to the class": "العودة إلى الفصل",
  "site/src/homework_screens.Say.example: As a student saw it": "كما رآه أحد الطلاب",
  "site/src/homework_screens.Say.made: {count, plural, one {Made once} =2 {Made twice} other {Made # times}}": "وقع {count, plural, one {مرة واحدة} two {مرتين} few {# مرات} many {# مرة} other {# مرة}}",
  "site/src/homework_screens.Say.mistakes: Mistakes, commonest first": "الأخطاء، بدءًا بالأكثر تكرارًا",
  "site/src/homework_screens.Say.no_mistakes: No member has made a mistake in it.": "لم يخطئ فيه أي عضو.",
  "site/src/homework_screens.Say.place: Question {number, number} of {total, number}": "السؤال {number, number} من {total, number}",
  "site/src/homework_screens.Say.times: {count, plural, one {once} =2 {twice} other {# times}}": "{count, plural, one {مرة واحدة} two {مرتين} few {# مرات} many {# مرة} other {# مرة}}",
  "site/src/labels.Say.allow_zero: Allow zero in the question": "السماح بالصفر في السؤال",
  "site/src/labels.Say.answer: Answer": "الإجابة",
  "site/src/labels.Say.blank: Blank {number, number}": "الفراغ {number, number}",
  "site/src/labels.Say.blanks: Blanks": "الفراغات",
  "site/src/labels.Say.conditions: Conditions": "الشروط",
  "site/src/labels.Say.due: Due {time}": "موعد التسليم {time}",
  "site/src/labels.Say.every_choice: Every choice has to be": "نوع كل اختيار",
  "site/src/labels.Say.feedback: Feedback {number, number}": "التعليق {number, number}",
  "site/src/labels.Say.mistake: Wrong choice {number, number}": "الاختيار الخاطئ {number, number}",
  "site/src/labels.Say.mistakes: Wrong choices": "الاختيارات الخاطئة",
  "site/src/labels.Say.negatives: {allowed, select, true {Choices may be negative} other {No choice is negative}}": "{allowed, select, true {يُسمح بالاختيارات السالبة} other {لا اختيارات سالبة}}",
  "site/src/labels.Say.questions: {count, plural, one {# question} other {# questions}}": "{count, plural, zero {لا أسئلة} one {سؤال واحد} two {سؤالان} few {# أسئلة} many {# سؤالًا} other {# سؤال}}",
  "site/src/labels.Say.role: {role, select, student {Student} tutor {Tutor} editor {Editor} other {Admin}}": "{role, select, student {طالب} tutor {معلم} editor {محرر} other {مدير}}",
  "site/src/labels.Say.rounded: Rounded to {places, plural, one {# decimal place} other {# decimal places}}": "مقرَّب إلى {places, plural, zero {أقرب عدد صحيح} one {رقم عشري واحد} two {رقمين عشريين} few {# أرقام عشرية} many {# رقمًا عشريًا} other {# رقم عشري}}",
  "site/src/labels.Say.solution: Worked solution": "خطوات الحل",
  "site/src/labels.Say.status: {status, select, draft {Draft} submitted {In review} returned {Sent back} other {Published}}": "{status, select, draft {مسودة} submitted {قيد المراجعة} returned {أُعيد للمعلم} other {منشور}}",
  "site/src/labels.Say.style: {style, select, fraction {A fraction or a whole number} decimal {A decimal of up to three places} other {A whole number}}": "{style, select, fraction {كسر أو عدد صحيح} decimal {عدد عشري حتى ثلاثة أرقام عشرية} other {عدد صحيح}}",
  "site/src/labels.Say.title_field: Title": "العنوان",
  "site/src/labels.Say.topic: {topic, select, arithmetic {Arithmetic} fractions {Fractions} percentages {Percentages} algebra {Algebra} geometry {Geometry} other {Statistics}}": "{topic, select, arithmetic {الحساب} fractions {الكسور} percentages {النسبة المئوية} algebra {الجبر} geometry {الهندسة} other {الإحصاء}}",
  "site/src/labels.Say.topic_field: Topic": "الموضوع",
  "site/src/labels.Say.unit: Unit": "الوحدة",
  "site/src/labels.Say.withdrawn: An editor has withdrawn this exercise, so nobody can start it, and it's left out of the totals.": "أوقف أحد المحررين نشر هذا التمرين، فلا يمكن لأحد بدؤه، ولا يُحسب في المجموع.",
  "site/src/labels.Say.wording: Wording": "نص السؤال",
  "site/src/labels.Say.written_in: Written in": "لغة التمرين",
  "site/src/layout.Say.account: Your account": "حسابك",
  "site/src/layout.Say.brand: Masael": "مسائل",
  "site/src/layout.Say.classes: Classes": "الفصول",
  "site/src/layout.Say.exercises: My exercises": "تماريني",
  "site/src/layout.Say.people: People": "الأعضاء",
  "site/src/layout.Say.practice: Practice": "تدرّب",
  "site/src/layout.Say.progress: Progress": "تقدّمي",
  "site/src/layout.Say.review: Review": "المراجعة",
  "site/src/layout.Say.sign_out: Sign out": "تسجيل الخروج",
  "site/src/markbook_table.Say.answered: {count, number} of {size, number} answered": "المُجاب: {count, number} من {size, number}",
  "site/src/markbook_table.Say.late: {count, number} more right, but late": "صحيح بعد الموعد: {count, number}",
  "site/src/markbook_table.Say.not_started: Not started": "لم يبدأ",
  "site/src/markbook_table.Say.on_time: {count, number} right on time": "صحيح في الموعد: {count, number}",
  "site/src/markbook_table.Say.out_of: {right, number} of {total, number}": "{right, number} من {total, number}",
  "site/src/markbook_table.Say.total: Right on time": "الصحيح في الموعد",
  "site/src/markbook_table.Say.withdrawn: {title} (withdrawn)": "{title} (أُوقف نشره)",
  "site/src/people_screen.Say.actions: Actions": "الإجراءات",
  "site/src/people_screen.Say.admin_warning: An admin can demote or disable any other admin, including you.": "يستطيع المدير تغيير دور أي مدير آخر أو إيقافه، بما في ذلك أنت.",
  "site/src/people_screen.Say.disable: Disable": "إيقاف",
  "site/src/people_screen.Say.disabled: Disabled": "موقوف",
  "site/src/people_screen.Say.email: Email": "البريد الإلكتروني",
  "site/src/people_screen.Say.enable: Enable": "تفعيل",
  "site/src/people_screen.Say.invite: Invite": "إرسال الدعوة",
  "site/src/people_screen.Say.invite_someone: Invite someone": "دعوة عضو",
  "site/src/people_screen.Say.invited: Invited": "مدعو",
  "site/src/people_screen.Say.make: Change to {role}": "تغيير إلى {role}",
  "site/src/people_screen.Say.manage: Manage {email}": "إدارة {email}",
  "site/src/people_screen.Say.name_column: Name": "الاسم",
  "site/src/people_screen.Say.role: Role": "الدور",
  "site/src/people_screen.Say.subtitle: Everyone joins as a student. Tutors write exercises, and editors publish them.": "ينضم الجميع طلابًا. يكتب المعلمون التمارين، وينشرها المحررون.",
  "site/src/people_screen.Say.their_email: Their email": "بريده الإلكتروني",
  "site/src/people_screen.Say.their_name: Their name": "اسمه",
  "site/src/people_screen.Say.their_role: Their role": "دوره",
  "site/src/people_screen.Say.title: People": "الأعضاء",
  "site/src/people_screen.Say.withdraw: Withdraw invitation": "سحب الدعوة",
  "site/src/progress_screen.Say.answered: Questions answered": "الأسئلة المحلولة",
  "site/src/progress_screen.Say.by_topic: Right answers by topic": "الإجابات الصحيحة حسب الموضوع",
  "site/src/progress_screen.Say.finished: Rounds finished": "الجولات المكتملة",
  "site/src/progress_screen.Say.homework_for: Homework for {name}": "واجب {name}",
  "site/src/progress_screen.Say.left: {count, plural, one {# question left} other {# questions left}}": "{count, plural, zero {لم يبق شيء} one {بقي سؤال واحد} two {بقي سؤالان} few {بقيت # أسئلة} many {بقي # سؤالًا} other {بقي # سؤال}}",
  "site/src/progress_screen.Say.nothing_yet: Your scores will appear here once you've practiced.": "ستظهر درجاتك هنا بعد أن تتدرب.",
  "site/src/progress_screen.Say.pick: Pick an exercise": "اختر تمرينًا",
  "site/src/progress_screen.Say.result: Result": "النتيجة",
  "site/src/progress_screen.Say.right: Answered right": "الإجابات الصحيحة",
  "site/src/progress_screen.Say.rounds: Your rounds": "جولاتك",
  "site/src/progress_screen.Say.score: {right, number} out of {total, number}": "{right, number} من {total, number}",
  "site/src/progress_screen.Say.started: Started": "وقت البدء",
  "site/src/progress_screen.Say.subtitle: Only you can see this. A class's tutor sees just its homework.": "لا يرى هذه الصفحة غيرك. ولا يرى معلم الفصل إلا واجبات فصله.",
  "site/src/progress_screen.Say.title: My progress": "تقدّمي",
  "site/src/publication.Say.changes: What revision {revision, number} changes": "ما الذي يغيّره الإصدار {revision, number}",
  "site/src/publication.Say.on_offer: Students get {count, plural, one {# question} other {# questions}} from revision {revision, number}.": "المتاح للطلاب {count, plural, zero {لا شيء} one {سؤال واحد} two {سؤالان} few {# أسئلة} many {# سؤالًا} other {# سؤال}} من الإصدار {revision, number}.",
  "site/src/publication.Say.published_by: Published by {editor} on {day}": "نُشر في {day} باعتماد {editor}",
  "site/src/publication.Say.worksheet: Worksheet": "ورقة عمل",
  "site/src/question_card.Say.check_it: Check my answer": "صحّح إجابتي",
  "site/src/question_card.Say.choices: Choices": "الاختيارات",
  "site/src/question_card.Say.correct: That's right!": "إجابة صحيحة!",
  "site/src/question_card.Say.late: Answered late": "إجابة متأخرة",
  "site/src/question_card.Say.not_quite: Not quite.": "ليست هذه الإجابة.",
  "site/src/question_card.Say.unanswered: Not answered yet": "لم يُجب عنه بعد",
  "site/src/reset_screens.Say.back: Back": "رجوع",
  "site/src/reset_screens.Say.choose: Choose a password": "اختر كلمة مرور",
  "site/src/reset_screens.Say.forgot: Forgot your password?": "نسيت كلمة المرور؟",
  "site/src/reset_screens.Say.is_set: Your password has been set.": "تم حفظ كلمة المرور.",
  "site/src/reset_screens.Say.link_sent: If that address has an account, a link is on its way. We send at most one every ten minutes. If your invitation has expired, ask to be invited again.": "إن كان لهذا العنوان حساب فالرابط في طريقه إليك. نرسل رابطًا واحدًا على الأكثر كل عشر دقائق. إن انتهت صلاحية دعوتك فاطلب دعوة جديدة.",
  "site/src/reset_screens.Say.new_link: Get a new link": "اطلب رابطًا جديدًا",
  "site/src/reset_screens.Say.password: Password": "كلمة المرور",
  "site/src/reset_screens.Say.send_link: Send a link": "إرسال رابط",
  "site/src/reset_screens.Say.set_password: Set password": "حفظ كلمة المرور",
  "site/src/reset_screens.Say.sign_in_with_it: Sign in with it": "سجّل الدخول بها",
  "site/src/review_actions.Say.publish: {count, plural, one {Publish # question} other {Publish # questions}}": "{count, plural, zero {نشر} one {نشر سؤال واحد} two {نشر سؤالين} few {نشر # أسئلة} many {نشر # سؤالًا} other {نشر # سؤال}}",
  "site/src/review_actions.Say.published: Students can now practice it.": "يستطيع الطلاب الآن التدرب عليه.",
  "site/src/review_actions.Say.reason: Note for the tutor": "ملاحظة للمعلم",
  "site/src/review_actions.Say.send_back: Send back": "إعادة للمعلم",
  "site/src/review_actions.Say.send_back_hint: Its tutor can revise it and send it again.": "يستطيع معلمه تعديله وإرساله من جديد.",
  "site/src/review_actions.Say.withdraw: Withdraw": "إيقاف النشر",
  "site/src/review_actions.Say.withdraw_hint: Nobody will be able to start it. Rounds that have begun can be finished.": "لن يستطيع أحد أن يبدأه. يمكن إكمال الجولات التي بدأت.",
  "site/src/review_screen.Say.library: All exercises": "كل التمارين",
  "site/src/review_screen.Say.nothing_waiting: Nothing is waiting.": "لا شيء بانتظار المراجعة.",
  "site/src/review_screen.Say.open: Read": "اقرأ",
  "site/src/review_screen.Say.review_this: Read {title}": "اقرأ {title}",
  "site/src/review_screen.Say.subtitle: The numbers have been checked. Make sure that each formula answers its wording.": "تم فحص الأعداد. تأكد من أن كل صيغة تجيب عن نص سؤالها.",
  "site/src/review_screen.Say.title: Waiting for review": "بانتظار المراجعة",
  "site/src/round_screen.Say.again: Practice again": "تدرّب مرة أخرى",
  "site/src/round_screen.Say.good: Good work. Look over the ones that you missed.": "عمل جيد. راجع الأسئلة التي أخطأت فيها.",
  "site/src/round_screen.Say.keep_going: Read the explanations below, and then have another go.": "اقرأ الشرح أدناه، ثم حاول مرة أخرى.",
  "site/src/round_screen.Say.next: Next question": "السؤال التالي",
  "site/src/round_screen.Say.other: Pick another exercise": "اختر تمرينًا آخر",
  "site/src/round_screen.Say.perfect: Full marks. Well done!": "الدرجة النهائية. أحسنت!",
  "site/src/round_screen.Say.place: Question {number, number} of {total, number}": "السؤال {number, number} من {total, number}",
  "site/src/round_screen.Say.practice: Practice this exercise": "تدرّب على هذا التمرين",
  "site/src/round_screen.Say.revised: This exercise has been revised since you began. Your round is marked just as you were shown it.": "عُدّل هذا التمرين بعد أن بدأت. تُصحَّح جولتك كما عُرضت عليك تمامًا.",
  "site/src/round_screen.Say.revised_since_set: This exercise has been revised since the homework was set. Your round is marked just as you were shown it.": "عُدّل هذا التمرين بعد تحديد الواجب. تُصحَّح جولتك كما عُرضت عليك تمامًا.",
  "site/src/round_screen.Say.see_results: See how I did": "اعرض نتيجتي",
  "site/src/round_screen.Say.withdrawn: This exercise has been withdrawn since you began. Your round is marked just as you were shown it.": "أُوقف نشر هذا التمرين بعد أن بدأت. تُصحَّح جولتك كما عُرضت عليك تمامًا.",
  "site/src/share_bar.Say.figure: {part, number} of {whole, number} ({percent})": "{part, number} من {whole, number} ({percent})",
  "site/src/sign_in.Say.again: Sign in again": "سجّل الدخول من جديد",
  "site/src/sign_in.Say.as_visitor: Continue as a visitor": "المتابعة دون تسجيل الدخول",
  "site/src/sign_in.Say.back: Back": "رجوع",
  "site/src/sign_in.Say.code: Code": "الرمز",
  "site/src/sign_in.Say.code_sent: We've emailed you a code.": "أرسلنا رمزًا إلى بريدك.",
  "site/src/sign_in.Say.create_account: Create an account": "إنشاء حساب",
  "site/src/sign_in.Say.ended: Your session has ended.": "انتهت جلستك.",
  "site/src/sign_in.Say.join: Join": "انضمام",
  "site/src/sign_in.Say.sign_in: Sign in": "تسجيل الدخول",
  "site/src/sign_in.Say.uncertain: Your account may have been created. If you can't sign in, try again.": "ربما أُنشئ حسابك. إن لم تستطع الدخول فحاول مرة أخرى.",
  "site/src/sign_in.Say.welcome: Welcome": "أهلًا بك",
  "site/src/sign_in.Say.your_name: Name": "الاسم",
  "site/src/student_results.Say.counted: {count, plural, one {# answer} other {# answers}} to revision {revision, number}": "عدد الإجابات عن الإصدار {revision, number}: {count, number}",
  "site/src/student_results.Say.no_answers: Nobody has answered a question from revision {revision, number} yet.": "لم يُجب أحد بعد عن سؤال من الإصدار {revision, number}.",
  "site/src/student_results.Say.title: What students pick": "ما يختاره الطلاب",
  "site/src/template_fields.Say.add_blank: Add a blank": "إضافة فراغ",
  "site/src/template_fields.Say.add_mistake: Add a wrong choice": "إضافة اختيار خاطئ",
  "site/src/template_fields.Say.answer_hint: Use + - * ^ and brackets. A slash makes a fraction, and ÷ or a colon divides.": "استخدم + - × ^ والأقواس. الشرطة المائلة تكتب كسرًا، والعلامة ÷ للقسمة.",
  "site/src/template_fields.Say.blanks_hint: Each takes every whole number in its range.": "يأخذ كل فراغ جميع الأعداد الصحيحة في مداه.",
  "site/src/template_fields.Say.conditions_hint: Optional. Keeps only some combinations, as in: a > b, b != 1": "اختياري. يُبقي بعض الحالات فقط، مثل: أ > ب، ب != ١",
  "site/src/template_fields.Say.from_word: from": "من",
  "site/src/template_fields.Say.high_of: {blank} to": "{blank} إلى",
  "site/src/template_fields.Say.low_of: {blank} from": "{blank} من",
  "site/src/template_fields.Say.mistakes_hint: Write the formula for a common mistake, and what to tell a student who makes it.": "اكتب صيغة خطأ شائع، وما تقوله للطالب الذي يقع فيه.",
  "site/src/template_fields.Say.remove: Remove {row}": "حذف {row}",
  "site/src/template_fields.Say.solution_hint: Optional. Students see it after they answer. It takes braces and brackets too.": "اختياري. يراها الطالب بعد أن يجيب، وتُستخدم فيها الأقواس كما في نص السؤال.",
  "site/src/template_fields.Say.the_answer: The answer": "الإجابة الصحيحة",
  "site/src/template_fields.Say.the_question: The question": "السؤال",
  "site/src/template_fields.Say.to_word: to": "إلى",
  "site/src/template_fields.Say.wording_hint: Braces show a value, as in '{a}' or '{a * b}'. Square brackets write a formula out with its numbers, as in [a/b + 1]. In an Arabic exercise, 10:12 runs from left to right as a time does, so a ratio needs spaces around its colon to read from the right.": "قوسا المجموعة يعرضان قيمة، مثل '{أ}' أو '{أ × ب}'. والقوسان المربعان يعرضان الصيغة بأعدادها، مثل [أ/ب + ١]. وفي التمرين العربي يُعرض ١٠:١٢ من اليسار إلى اليمين مثل الوقت، فضع مسافة قبل نقطتي النسبة وبعدهما لتُقرأ من اليمين.",
  "site/src/template_sheet.Say.setting: {is_on, select, true {Yes} other {No}}": "{is_on, select, true {نعم} other {لا}}",
  "site/src/trial_table.Say.label: Combinations": "الحالات",
  "site/src/trial_table.Say.verdict: Verdict": "نتيجة الفحص",
  "site/src/welcome.Say.headline: One exercise. Hundreds of good questions.": "تمرين واحد. مئات الأسئلة السليمة.",
  "site/src/welcome.Say.pitch: Tutors write a question once, with blanks. Masael tries every combination of numbers and holds back the bad ones. Students practice the rest, and learn from each mistake.": "يكتب المعلم السؤال مرة واحدة بفراغات، فيجرّب «مسائل» كل حالات الأعداد ويستبعد ما لا يصلح. ويتدرب الطلاب على الباقي، ويتعلمون من كل خطأ.",
  "site/src/worksheet_screen.Say.another: Another sheet": "نموذج آخر",
  "site/src/worksheet_screen.Say.answers: Answers to sheet {number, number}": "إجابات النموذج {number, number}",
  "site/src/worksheet_screen.Say.back: Back to the exercise": "العودة إلى التمرين",
  "site/src/worksheet_screen.Say.how_many: How many questions": "عدد الأسئلة",
  "site/src/worksheet_screen.Say.print: Print": "طباعة",
  "site/src/worksheet_screen.Say.shared_key: Other exercises may share this answer key, so a student who has seen one of theirs may know it. To renew it, revise this exercise, even just its title, and have an editor publish that revision. Keys that you print after that won't fit the sheets that you've printed before.": "قد تشترك تمارين أخرى في مفتاح الإجابات هذا، فقد يعرفه طالب رأى مفتاح أحدها. لتجديده عدّل هذا التمرين، ولو عنوانه فقط، واطلب من محرر نشر الإصدار الجديد. المفاتيح التي تطبعها بعد ذلك لن تناسب الأوراق التي طبعتها قبله.",
  "site/src/worksheet_screen.Say.sheet: Sheet {number, number}, revision {revision, number}, {size}": "النموذج {number, number}، الإصدار {revision, number}، {size}",
  "text: (what you haven't saved will be lost)": "(سيضيع ما لم تحفظه)",
  "text: A change made by the previous account may or may not have been saved.": "لا يُعرف هل حُفظ تعديل أجراه الحساب السابق.",
  "text: A change wasn't kept, because its item has been closed, replaced or removed.": "لم يُحفظ أحد التعديلات لأن عنصره أُغلق أو استُبدل أو حُذف.",
  "text: A newer revision has been published since you opened this. Read it first.": "نُشر إصدار أحدث بعد أن فتحت هذه الصفحة. اقرأه أولًا.",
  "text: A password has to be 1 to 4,096 bytes.": "يجب أن يكون طول كلمة المرور من ١ إلى ٤٠٩٦ بايت.",
  "text: A row": "أحد الصفوف",
  "text: A service that this site needs isn't available. Please try again.": "إحدى الخدمات التي يحتاجها الموقع غير متاحة. حاول مرة أخرى.",
  "text: An editor has already sent this revision back.": "أعاد محرر هذا الإصدار إلى معلمه بالفعل.",
  "text: An editor has withdrawn this exercise, so the homework can't be started.": "أوقف أحد المحررين نشر هذا التمرين، فلا يمكن بدء الواجب.",
  "text: Another editor has to review your own exercise.": "يجب أن يراجع تمرينك محرر آخر.",
  "text: Another tab is sending this.": "يجري إرسال هذا من تبويب آخر.",
  "text: Cancel": "إلغاء",
  "text: Choose a time in the future.": "اختر موعدًا في المستقبل.",
  "text: Choose from 1 to 30 questions.": "اختر من سؤال واحد إلى ٣٠ سؤالًا.",
  "text: Choose one of the options.": "اختر أحد الخيارات.",
  "text: Continue here": "المتابعة هنا",
  "text: Discard": "تجاهل",
  "text: Discard all of your changes, including the ones that you've just made?": "هل تريد تجاهل كل تعديلاتك، ومنها ما أجريته الآن؟",
  "text: Discard them all": "تجاهل الكل",
  "text: Dismiss": "إغلاق",
  "text: Done": "تم",
  "text: Enter a date and a time.": "أدخل تاريخًا ووقتًا.",
  "text: Enter a name of up to 100 characters.": "اكتب اسمًا لا يزيد على ١٠٠ حرف.",
  "text: Enter a title of up to 80 characters.": "اكتب عنوانًا لا يزيد على ٨٠ حرفًا.",
  "text: Enter a whole number of up to five digits.": "اكتب عددًا صحيحًا لا يزيد على خمسة أرقام.",
  "text: Enter a whole number.": "اكتب عددًا صحيحًا.",
  "text: Enter the year in full.": "اكتب السنة كاملة.",
  "text: Give the reason, in up to 500 characters.": "اذكر السبب فيما لا يزيد على ٥٠٠ حرف.",
  "text: It was saved": "تم حفظه",
  "text: It wasn't saved": "لم يُحفظ",
  "text: It will keep trying.": "ستستمر المحاولة.",
  "text: Its author hasn't sent this revision for review.": "لم يرسل كاتبه هذا الإصدار للمراجعة.",
  "text: Keep mine": "الإبقاء على تعديلي",
  "text: Keep them": "الإبقاء عليها",
  "text: Keep this to 20 characters.": "لا تتجاوز ٢٠ حرفًا.",
  "text: Keep this to 200 characters.": "لا تتجاوز ٢٠٠ حرف.",
  "text: Keep this to 500 characters.": "لا تتجاوز ٥٠٠ حرف.",
  "text: No class has that code. Check it with your tutor.": "لا يوجد فصل بهذا الرمز. تأكد منه مع معلمك.",
  "text: No matches": "لا توجد نتائج",
  "text: Notifications": "الإشعارات",
  "text: OK": "موافق",
  "text: Only a published exercise has worksheets.": "أوراق العمل للتمارين المنشورة فقط.",
  "text: Only admins can do that.": "هذا للمديرين فقط.",
  "text: Only editors can do that.": "هذا للمحررين فقط.",
  "text: Only its author can change an exercise.": "لا يعدّل التمرين إلا كاتبه.",
  "text: Only tutors can do that. An admin can make you one.": "هذا للمعلمين فقط. يستطيع المدير أن يجعلك معلمًا.",
  "text: Part of it may have been done, so please check.": "ربما نُفّذ جزء منه، فتحقق من ذلك.",
  "text: Part of this form may not have loaded. Continue anyway?": "ربما لم يُحمَّل جزء من هذا النموذج. هل تريد المتابعة؟",
  "text: Please sign in.": "سجّل الدخول من فضلك.",
  "text: Reload": "إعادة التحميل",
  "text: See it": "عرضه",
  "text: Sign in again first.": "سجّل الدخول من جديد أولًا.",
  "text: Signing out. Please keep this page open while your changes are sent.": "جارٍ تسجيل الخروج. اترك الصفحة مفتوحة حتى تُرسل تعديلاتك.",
  "text: Some changes haven't been saved. Sign out anyway?": "بعض التعديلات لم يُحفظ. هل تريد تسجيل الخروج؟",
  "text: Some of what you typed was missed while the form was busy. Please check the form before you send it.": "فات بعض ما كتبته أثناء انشغال النموذج. راجعه قبل إرساله.",
  "text: Something that you sent earlier may not have been saved.": "ربما لم يُحفظ شيء أرسلته من قبل.",
  "text: Something that you sent earlier wasn't saved.": "لم يُحفظ شيء أرسلته من قبل.",
  "text: Something wasn't saved, because you were being signed in or out. Please try again.": "لم يُحفظ أحد التعديلات بسبب تسجيل الدخول أو الخروج. حاول مرة أخرى.",
  "text: Something went wrong.": "حدث خطأ ما.",
  "text: Suggestions": "اقتراحات",
  "text: That account has been disabled.": "هذا الحساب موقوف.",
  "text: That account needs a code to sign in, and this page can't take one.": "يحتاج هذا الحساب رمزًا للدخول، ولا تدعم هذه الصفحة ذلك.",
  "text: That changed just as you pressed it, so nothing was done. Please check it and press again.": "تغيّر ذلك لحظة ضغطك، فلم يُنفّذ شيء. راجعه واضغط مرة أخرى.",
  "text: That class can't be found. It may have been deleted.": "تعذّر العثور على هذا الفصل. ربما حُذف.",
  "text: That code is wrong or has expired.": "الرمز خاطئ أو انتهت صلاحيته.",
  "text: That could be two numbers. Write {whole} or {decimal}.": "يحتمل هذا عددين. اكتب {whole} أو {decimal}.",
  "text: That didn't get through, and wasn't saved. Please try again.": "لم يصل ذلك ولم يُحفظ. حاول مرة أخرى.",
  "text: That didn't go through, because this has changed since you saw it. Please check it and try again.": "لم يُنفّذ ذلك لأنه تغيّر بعد أن رأيته. راجعه وحاول مرة أخرى.",
  "text: That email address already has an account. If it's yours, sign in.": "لهذا البريد حساب بالفعل. إن كان لك فسجّل الدخول.",
  "text: That exercise can't be found. It may have been deleted.": "تعذر العثور على التمرين. ربما حُذف.",
  "text: That homework can't be found. It may have been cancelled.": "تعذّر العثور على هذا الواجب. ربما أُلغي.",
  "text: That isn't a valid email address.": "هذا ليس بريدًا إلكترونيًا صالحًا.",
  "text: That isn't a valid name or email address.": "هذا ليس اسمًا أو بريدًا إلكترونيًا صالحًا.",
  "text: That isn't one of the choices.": "هذا ليس من الاختيارات.",
  "text: That isn't your current password.": "هذه ليست كلمة مرورك الحالية.",
  "text: That isn't your password.": "هذه ليست كلمة مرورك.",
  "text: That name or email address already has an account.": "لهذا الاسم أو البريد حساب بالفعل.",
  "text: That name or email address already has an account. If it's yours, sign in.": "لهذا الاسم أو البريد حساب بالفعل. إن كان لك فسجّل الدخول.",
  "text: That password is too common.": "كلمة المرور هذه شائعة جدًا.",
  "text: That question can't be found.": "تعذر العثور على السؤال.",
  "text: That round can't be found.": "تعذر العثور على الجولة.",
  "text: That was saved, but the server's reply was lost. Please reload the page.": "تم الحفظ، لكن رد الخادم لم يصل. أعد تحميل الصفحة.",
  "text: That was saved, but this page couldn't be brought up to date. {reason}": "تم الحفظ، لكن تعذر تحديث الصفحة. {reason}",
  "text: That was saved, but this page is out of date. Please reload it.": "تم الحفظ، لكن هذه الصفحة قديمة. أعد تحميلها.",
  "text: That was the same as your earlier try, so it's been saved only once.": "هذا مطابق لمحاولتك السابقة، فحُفظ مرة واحدة.",
  "text: That wasn't saved, because the server can't be reached. Please try again.": "لم يُحفظ ذلك لتعذر الوصول إلى الخادم. حاول مرة أخرى.",
  "text: That wasn't saved, because this has changed since you opened it. Please check it and try again.": "لم يُحفظ ذلك لأنه تغيّر بعد أن فتحته. راجعه وحاول مرة أخرى.",
  "text: The change that this page was checking on was saved after all.": "تبيّن أن التعديل الذي كانت الصفحة تتحقق منه قد حُفظ.",
  "text: The form that you sent before this page loaded was saved.": "حُفظ النموذج الذي أرسلته قبل تحميل هذه الصفحة.",
  "text: The form was busy, so it didn't take what you typed: “{text}”": "كان النموذج مشغولًا، فلم يأخذ ما كتبته: «{text}»",
  "text: The form was busy, so your last press didn't count.": "كان النموذج مشغولًا، فلم تُحتسب ضغطتك الأخيرة.",
  "text: The password can't be the name that you sign in with.": "لا يصح أن تكون كلمة المرور هي اسم الدخول.",
  "text: The password is too long. It can be at most {count} bytes.": "كلمة المرور طويلة جدًا. الحد الأقصى {count} بايت.",
  "text: The password is too long. It can have at most {count} characters.": "كلمة المرور طويلة جدًا. أقصى عدد للحروف {count}.",
  "text: The password is too short. It needs at least {count} characters.": "كلمة المرور قصيرة جدًا. أقل عدد للحروف {count}.",
  "text: The server can't be reached. Please try again.": "تعذر الوصول إلى الخادم. حاول مرة أخرى.",
  "text: The server didn't answer. Please try again.": "لم يرد الخادم. حاول مرة أخرى.",
  "text: The server isn't answering, so your change may not have been saved. This page will keep checking.": "الخادم لا يرد، فربما لم يُحفظ تعديلك. ستواصل الصفحة التحقق.",
  "text: The server refused that.": "رفض الخادم ذلك.",
  "text: The server refused to sign you out, so you may still be signed in.": "رفض الخادم تسجيل خروجك، فربما ما زلت مسجّلًا.",
  "text: There have been too many attempts. Try again later.": "المحاولات كثيرة جدًا. حاول لاحقًا.",
  "text: There have been too many tries. Please wait a while, and try again.": "المحاولات كثيرة جدًا. انتظر قليلًا ثم حاول مرة أخرى.",
  "text: There's nothing at this address.": "لا يوجد شيء في هذا العنوان.",
  "text: These couldn't be put back:": "تعذرت استعادة ما يلي:",
  "text: These were put in another order while you were editing.": "تغيّر ترتيب هذه العناصر أثناء تعديلك.",
  "text: This browser is too old for this page, so parts of it may not work.": "هذا المتصفح قديم، فقد لا تعمل أجزاء من الصفحة.",
  "text: This changed to “{text}” while you were editing.": "تغيّر هذا إلى «{text}» أثناء تعديلك.",
  "text: This changed while you were editing.": "تغيّر هذا أثناء تعديلك.",
  "text: This class is full. It holds 200.": "هذا الفصل مكتمل. يتسع لـ٢٠٠ عضو.",
  "text: This device can't store all of your changes, so keep this page open.": "لا يستطيع هذا الجهاز تخزين كل تعديلاتك، فاترك الصفحة مفتوحة.",
  "text: This exercise doesn't have that many questions.": "ليس في هذا التمرين هذا العدد من الأسئلة.",
  "text: This exercise has been revised since you opened it. Read it again first.": "عُدّل هذا التمرين بعد أن فتحته. اقرأه من جديد أولًا.",
  "text: This exercise has no usable questions yet.": "ليس في هذا التمرين أسئلة صالحة بعد.",
  "text: This exercise is no longer published.": "لم يعد هذا التمرين منشورًا.",
  "text: This exercise is published. Ask an editor to withdraw it first.": "هذا التمرين منشور. اطلب من محرر إيقاف نشره أولًا.",
  "text: This form hasn't finished loading. Please try again.": "لم يكتمل تحميل النموذج. حاول مرة أخرى.",
  "text: This is required.": "هذا الحقل مطلوب.",
  "text: This isn't valid.": "هذه القيمة غير صالحة.",
  "text: This link has been used or has expired.": "استُخدم هذا الرابط أو انتهت صلاحيته.",
  "text: This may already have been saved. Please check once you have a connection, and then say which.": "ربما حُفظ هذا بالفعل. تحقق عند توفر الاتصال، ثم حدد ما حدث.",
  "text: This may or may not have been saved. Please check.": "لا يُعرف هل حُفظ هذا. تحقق من ذلك.",
  "text: This page changed as it loaded, so nothing was done. Please try again.": "تغيّرت الصفحة أثناء تحميلها، فلم يُنفّذ شيء. حاول مرة أخرى.",
  "text: This page changed before you could answer “{text}”": "تغيّرت الصفحة قبل أن تجيب عن «{text}»",
  "text: This page couldn't be brought up to date. It will keep trying.": "تعذر تحديث الصفحة. ستستمر المحاولة.",
  "text: This page did not load fully.": "لم تُحمَّل الصفحة كاملة.",
  "text: This page has changed, and your text may not have been saved. You had typed: “{text}”": "تغيّرت الصفحة، وربما لم يُحفظ نصك. كنت قد كتبت: «{text}»",
  "text: This page is finding out whether this was saved.": "تتحقق الصفحة مما إذا كان هذا قد حُفظ.",
  "text: This page is out of date. Please reload it.": "هذه الصفحة قديمة. أعد تحميلها.",
  "text: This revision has already been published.": "نُشر هذا الإصدار بالفعل.",
  "text: This site can't send email yet.": "لا يستطيع هذا الموقع إرسال البريد بعد.",
  "text: This site has no room to save that. Please try again later.": "لا توجد مساحة في الموقع لحفظ ذلك. حاول لاحقًا.",
  "text: This wasn't saved. Please send it again.": "لم يُحفظ هذا. أرسله مرة أخرى.",
  "text: This wasn't sent, because what you sent before may have been saved.": "لم يُرسل هذا لأن ما أرسلته من قبل ربما حُفظ.",
  "text: This wasn't sent, because you've continued it in another tab.": "لم يُرسل هذا لأنك أكملته في تبويب آخر.",
  "text: Those details don't match an account.": "هذه البيانات لا تطابق أي حساب.",
  "text: Use theirs": "استخدام التعديل الآخر",
  "text: Use up to 5 wrong choices.": "استخدم ٥ اختيارات خاطئة على الأكثر.",
  "text: Use up to 6 blanks.": "استخدم ٦ فراغات على الأكثر.",
  "text: Waiting for the server. Please keep this page open.": "بانتظار الخادم. اترك الصفحة مفتوحة.",
  "text: What you had typed here has been put back.": "استُعيد ما كنت قد كتبته هنا.",
  "text: You can't join your own class.": "لا يمكنك الانضمام إلى فصلك.",
  "text: You don't have enough storage left for that.": "لم تبق لديك مساحة كافية لذلك.",
  "text: You need an invitation to join.": "تحتاج دعوة للانضمام.",
  "text: You removed a row.": "حذفت صفًا.",
  "text: You sign in with your organization's account, so you can't add another way to sign in.": "أنت تدخل بحساب مؤسستك، فلا يمكنك إضافة طريقة أخرى للدخول.",
  "text: You typed this earlier, and it hasn't been saved.": "كتبت هذا من قبل، ولم يُحفظ.",
  "text: You typed this in another tab, and it hasn't been saved.": "كتبت هذا في تبويب آخر، ولم يُحفظ.",
  "text: You typed {typed}, which this field would take for {value}.": "كتبت {typed}، وسيقرؤه هذا الحقل {value}.",
  "text: You're signed in now. Please try again.": "سُجّل دخولك الآن. حاول مرة أخرى.",
  "text: You're signed out on this device. Waiting for the server.": "سُجّل خروجك على هذا الجهاز. بانتظار الخادم.",
  "text: You've already answered that question, and your first answer stands.": "أجبت عن هذا السؤال من قبل، وإجابتك الأولى هي المحتسبة.",
  "text: You've already been invited. To choose a password, open the link in your invitation. If that's lost or has expired, ask to be invited again.": "سبقت دعوتك. لاختيار كلمة مرور افتح الرابط في الدعوة. إن ضاع أو انتهت صلاحيته فاطلب دعوة جديدة.",
  "text: You've started 100 rounds in a day. Come back tomorrow.": "بدأت ١٠٠ جولة في يوم واحد. عد غدًا.",
  "text: Your account has been created. Please sign in.": "أُنشئ حسابك. سجّل الدخول من فضلك.",
  "text: Your earlier try may have been saved, so this one wasn't sent. Please check, and try again if you still need to.": "ربما حُفظت محاولتك السابقة، فلم تُرسل هذه. تحقق، ثم أعد المحاولة إن لزم.",
  "text: Your earlier try was saved, so this one wasn't sent. Please check.": "حُفظت محاولتك السابقة، فلم تُرسل هذه. تحقق من ذلك.",
  "text: Your last change may not have been saved before you left. Please check.": "ربما لم يُحفظ آخر تعديل قبل مغادرتك. تحقق من ذلك.",
  "text: Your last change wasn't saved before you left.": "لم يُحفظ آخر تعديل قبل مغادرتك.",
  "text: {reason} An earlier try may have been saved, so please check.": "{reason} ربما حُفظت محاولة سابقة، فتحقق من ذلك.",
  "text: {row} changed while you were editing, and you've removed it.": "تغيّر {row} أثناء تعديلك، وقد حذفته أنت.",
  "text: {row} was removed while you were editing, and you've changed it.": "حُذف {row} أثناء تعديلك، وقد غيّرته أنت."
}
