{
  "deps/extra/sortable/sortable.Say.sortable_canceled: Canceled. {row} is back at {at} of {count} in {list}.": "বাতিল হয়েছে। {row} আবার {list} তালিকায় {count}টির মধ্যে {at} নম্বরে।",
  "deps/extra/sortable/sortable.Say.sortable_dropped: Dropped {row}, {at} of {count} in {list}.": "{row} রাখা হয়েছে, {list} তালিকায় {count}টির মধ্যে {at} নম্বরে।",
  "deps/extra/sortable/sortable.Say.sortable_gone: {row} is no longer in {list}.": "{row} আর {list} তালিকায় নেই।",
  "deps/extra/sortable/sortable.Say.sortable_handle: Move {row}": "{row} সরান",
  "deps/extra/sortable/sortable.Say.sortable_lifted: Picked up {row}, {at} of {count} in {list}. The arrow keys move it, Space drops it, and Escape cancels.": "{row} তোলা হয়েছে, {list} তালিকায় {count}টির মধ্যে {at} নম্বরে। তীর চেপে সরান, Space চেপে রাখুন, Escape চেপে বাতিল করুন।",
  "deps/extra/sortable/sortable.Say.sortable_moved: {row} is {at} of {count} in {list}.": "{row} এখন {list} তালিকায় {count}টির মধ্যে {at} নম্বরে।",
  "document: What the Forecast Means Here": "পূর্বাভাসে আমার বাড়ির কী হবে",
  "site/src/app.Say.disclaimer: The gauge records are samples, and this is not an official warning. Always follow official advice, and leave sooner if the water rises faster than this says. Your answers stay on this device.": "গেজের রেকর্ডগুলো নমুনা, আর এটি সরকারি সতর্কবার্তা নয়। সব সময় সরকারি পরামর্শ মেনে চলুন। পানি এর চেয়ে দ্রুত বাড়লে আরও আগে রওনা দিন। আপনার উত্তর এই যন্ত্রেই থাকে।",
  "site/src/app.Say.order: We've been ordered to evacuate": "সরে যাওয়ার সরকারি নির্দেশ এসেছে",
  "site/src/app.Say.printed_at: Printed at {when}": "ছাপার সময়: {when}",
  "site/src/app.Say.screen: {screen, select, forecast {Forecast} plan {Plan} memories {Memories} other {Family}}": "{screen, select, forecast {পূর্বাভাস} plan {পরিকল্পনা} memories {স্মৃতি} other {পরিবার}}",
  "site/src/app.Say.screens: Screens": "পাতা",
  "site/src/app.Say.title: What the Forecast Means Here": "পূর্বাভাসে আমার বাড়ির কী হবে",
  "site/src/views/advice_words.Say.allows_for: This allows {walk} for the walk to the shelter, and an hour to spare.": "এতে আশ্রয়কেন্দ্রে হেঁটে যাওয়ার {walk} আর বাড়তি এক ঘণ্টা ধরা আছে।",
  "site/src/views/advice_words.Say.and_belongings: Take everyone, and only what Plan lists under “Take with you”.": "সবাইকে নিয়ে যান, আর জিনিসের মধ্যে শুধু ‘পরিকল্পনা’ পাতার ‘সঙ্গে নিন’ তালিকায় যা আছে তা নিন।",
  "site/src/views/advice_words.Say.clock_behind: This device's clock is earlier than the forecast, so it can't tell how much time is left. Correct its date and time, or enter a new forecast. If the water is rising, don't wait.": "এই যন্ত্রের ঘড়ি পূর্বাভাসের সময়ের চেয়ে পিছিয়ে আছে, তাই কত সময় বাকি তা বলা যাচ্ছে না। ঘড়ির তারিখ ও সময় ঠিক করুন, অথবা নতুন পূর্বাভাস লিখুন। পানি বাড়তে থাকলে দেরি করবেন না।",
  "site/src/views/advice_words.Say.close_with_no_memory_of: Nothing is remembered of your {place, select, path {path} yard {yard} other {floor}}, so it could go under before you reach the shelter.": "আপনার {place, select, path {পথের} yard {উঠানের} other {ঘরের মেঝের}} কোনো স্মৃতি নেই, তাই আশ্রয়কেন্দ্রে পৌঁছানোর আগেই এটি ডুবতে পারে।",
  "site/src/views/advice_words.Say.could_flood: Your {place, select, path {path} yard {yard} other {floor}} could go under from {when}.": "আপনার {place, select, path {পথ} yard {উঠান} other {ঘরের মেঝে}} {when} থেকে ডুবতে পারে।",
  "site/src/views/advice_words.Say.cut_off: The floor should stay dry, but anyone who stays could be cut off.": "ঘরের মেঝে শুকনো থাকার কথা, তবে কেউ থেকে গেলে পানিবন্দী হতে পারেন।",
  "site/src/views/advice_words.Say.dont_wade: Don't wade through moving water. Go by boat, or call 999 for rescue.": "স্রোতের পানিতে হাঁটবেন না। নৌকায় যান, অথবা উদ্ধারের জন্য ৯৯৯-এ ফোন করুন।",
  "site/src/views/advice_words.Say.dry_until: Your path, yard and floor should stay dry until the forecast ends, at {when}.": "পূর্বাভাসের শেষ, অর্থাৎ {when} পর্যন্ত আপনার পথ, উঠান ও মেঝে শুকনো থাকার কথা।",
  "site/src/views/advice_words.Say.ended: It ended at {when}. Enter a new one to know whether it's safe to stay.": "মেয়াদ ছিল {when} পর্যন্ত। বাড়িতে থাকা নিরাপদ কি না জানতে নতুন পূর্বাভাস লিখুন।",
  "site/src/views/advice_words.Say.ends: It ends at {when}. Enter a new one to know whether it's safe to stay.": "মেয়াদ আছে {when} পর্যন্ত। বাড়িতে থাকা নিরাপদ কি না জানতে নতুন পূর্বাভাস লিখুন।",
  "site/src/views/advice_words.Say.floods_before_arrival: Your {place, select, path {path} yard {yard} other {floor}} could go under before you reach the shelter, from {when}.": "আশ্রয়কেন্দ্রে পৌঁছানোর আগেই, {when} থেকে, আপনার {place, select, path {পথ} yard {উঠান} other {ঘরের মেঝে}} ডুবতে পারে।",
  "site/src/views/advice_words.Say.for_daylight: This is earlier, to keep to daylight. With that off, you would leave by {when}.": "দিনের আলোয় চলার জন্য সময় এগিয়ে আনা হয়েছে। সেটি বন্ধ থাকলে {when}-এর মধ্যে রওনা দিতে হতো।",
  "site/src/views/advice_words.Say.last_light: This is the last of the light.": "দিনের আলো শেষ হয়ে আসছে।",
  "site/src/views/advice_words.Say.leave_by: Leave by {when}": "{when}-এর মধ্যে রওনা দিন",
  "site/src/views/advice_words.Say.leave_now: Leave now": "এখনই রওনা দিন",
  "site/src/views/advice_words.Say.no_daylight: No daylight is left before you have to leave, so take a light.": "রওনার আগে আর দিনের আলো পাওয়া যাবে না, তাই সঙ্গে বাতি নিন।",
  "site/src/views/advice_words.Say.no_memory: Under Memories, say how high a past flood came on your {place, select, path {path} yard {yard} other {floor}}. Until then, it could go under at any level. If the water is rising, don't wait.": "‘স্মৃতি’ পাতায় বলুন, আগের কোনো বন্যায় আপনার {place, select, path {পথে} yard {উঠানে} other {ঘরের মেঝেতে}} কতটা পানি উঠেছিল। তা না জানা পর্যন্ত ধরে নিন, যেকোনো উচ্চতায় এটি ডুবতে পারে। পানি বাড়তে থাকলে দেরি করবেন না।",
  "site/src/views/advice_words.Say.no_safe_time: No safe time can be given yet": "এখনও নিরাপদ সময় বলা যাচ্ছে না",
  "site/src/views/advice_words.Say.only_people: Take everyone, and leave the rest.": "সবাইকে সঙ্গে নিন, বাকি সব থাক।",
  "site/src/views/advice_words.Say.only_the_walk: That leaves time only for the walk.": "এখন শুধু হেঁটে যাওয়ার সময়টুকু আছে।",
  "site/src/views/advice_words.Say.ordered: An official evacuation order overrides any plan. Take everyone to the shelter, and leave the rest. Call 999 if you need rescue.": "সরে যাওয়ার সরকারি নির্দেশ সব পরিকল্পনার ওপরে। সবাইকে নিয়ে আশ্রয়কেন্দ্রে যান, বাকি সব থাক। উদ্ধার দরকার হলে ৯৯৯-এ ফোন করুন।",
  "site/src/views/advice_words.Say.people_first: There isn't the time or the help for a separate trip with those who can't walk alone. Go together, and ask your neighbors to help.": "যাঁরা একা হাঁটতে পারেন না, তাঁদের আলাদা করে পৌঁছে দেওয়ার মতো সময় বা লোক নেই। সবাই একসঙ্গে যান, আর প্রতিবেশীদের সাহায্য চান।",
  "site/src/views/advice_words.Say.renew_by: Get a new forecast by {when}.": "{when}-এর মধ্যে নতুন পূর্বাভাস জেনে নিন।",
  "site/src/views/advice_words.Say.run_out: This forecast has run out": "এই পূর্বাভাসের মেয়াদ শেষ",
  "site/src/views/advice_words.Say.running_out: This forecast is about to run out": "এই পূর্বাভাসের মেয়াদ প্রায় শেষ",
  "site/src/views/advice_words.Say.stay: You can stay for now": "আপাতত বাড়িতে থাকতে পারেন",
  "site/src/views/advice_words.Say.too_few: “{name}” needs {hands, plural, one {# helper} other {# helpers}}, and your family can count on {helpers, number}. You can add a neighbor under Family.": "“{name}” কাজে {hands, plural, one {# জন} other {# জন}} লাগে, আর আপনার পরিবারে ভরসা করার মতো আছেন {helpers, number} জন। ‘পরিবার’ পাতায় কোনো প্রতিবেশীকে যোগ করতে পারেন।",
  "site/src/views/advice_words.Say.under_water: Your {place, select, path {path} yard {yard} other {floor}} may be under water already.": "আপনার {place, select, path {পথ} yard {উঠান} other {ঘরের মেঝে}} হয়তো এর মধ্যেই ডুবে গেছে।",
  "site/src/views/banner.Say.after_dark: It will be dark at the time to leave, so go in daylight if you can.": "রওনার সময় অন্ধকার থাকবে, তাই পারলে দিনের আলোয় যান।",
  "site/src/views/banner.Say.first: Next task: {name}.": "পরের কাজ: {name}।",
  "site/src/views/banner.Say.first_at: Next task: {name}, at {when}.": "পরের কাজ: {name}, শুরু {when}।",
  "site/src/views/banner.Say.is_old: This forecast is more than a day old. Get a newer one if you can.": "এই পূর্বাভাস এক দিনের বেশি পুরোনো। পারলে নতুনটি জেনে নিন।",
  "site/src/views/banner.Say.keep_to_daylight: Turn on “Keep to daylight”": "‘দিনের আলোয় চলুন’ চালু করুন",
  "site/src/views/banner.Say.left_out: {count, plural, one {There's no safe time for # task.} other {There's no safe time for # tasks.}}": "{count, plural, one {#টি কাজের নিরাপদ সময় নেই।} other {#টি কাজের নিরাপদ সময় নেই।}}",
  "site/src/views/banner.Say.really: Going by the real forecast: {advice}": "আসল পূর্বাভাস অনুযায়ী: {advice}",
  "site/src/views/banner.Say.time_left: {duration} from now": "আর {duration} বাকি",
  "site/src/views/banner.Say.warn: Warn {crew} ({name}).": "{crew}-কে সতর্ক করুন ({name})।",
  "site/src/views/chore_form.Say.cancel: Cancel": "বাতিল",
  "site/src/views/chore_form.Say.hands: Helpers needed at once": "একসঙ্গে কতজন লাগবে",
  "site/src/views/chore_form.Say.kind: What is being moved?": "কাকে বা কী সরাতে হবে?",
  "site/src/views/chore_form.Say.kind_of: {kind, select, person {A person who needs help} animals {Animals} seed {Seed or food} papers {Papers or medicine} tools {Tools} other {Other things}}": "{kind, select, person {যাঁর সাহায্য দরকার এমন মানুষ} animals {পশুপাখি} seed {বীজ বা খাবার} papers {কাগজপত্র বা ওষুধ} tools {যন্ত্রপাতি} other {অন্য জিনিস}}",
  "site/src/views/chore_form.Say.minutes: Minutes, there and back": "যাওয়া-আসা মিলিয়ে কত মিনিট",
  "site/src/views/chore_form.Say.name: What has to be done?": "কী করতে হবে?",
  "site/src/views/chore_form.Say.remove: Remove": "বাদ দিন",
  "site/src/views/chore_form.Say.route: Where?": "কোথায়?",
  "site/src/views/chore_form.Say.save: Save": "রাখুন",
  "site/src/views/chore_form.Say.title: Task": "কাজ",
  "site/src/views/daylight_settings.Say.dawn: Dawn": "ভোর",
  "site/src/views/daylight_settings.Say.dawn_range: Give a time from 4:00 to 8:00 AM for dawn.": "ভোরের জন্য ৪:০০ থেকে ৮:০০ AM-এর মধ্যে একটি সময় দিন।",
  "site/src/views/daylight_settings.Say.dusk: Dusk": "সন্ধ্যা",
  "site/src/views/daylight_settings.Say.dusk_range: Give a time from 4:00 to 8:00 PM for dusk.": "সন্ধ্যার জন্য ৪:০০ থেকে ৮:০০ PM-এর মধ্যে একটি সময় দিন।",
  "site/src/views/daylight_settings.Say.hint: Leave, and make trips, while it's light. Work in the house or the yard goes at any hour.": "আলো থাকতে রওনা দিন, যাওয়া-আসাও তখনই সারুন। ঘরের বা উঠানের কাজ যেকোনো সময় করা যায়।",
  "site/src/views/daylight_settings.Say.keep: Keep to daylight": "দিনের আলোয় চলুন",
  "site/src/views/daylight_settings.Say.title: Daylight": "দিনের আলো",
  "site/src/views/evidence.Say.above: Dry up to {lowest}. Nobody has seen how much more it can take.": "{lowest} পর্যন্ত শুকনো থাকে। এর বেশি হলে কী হয়, কেউ দেখেননি।",
  "site/src/views/evidence.Say.between: Goes under when the gauge is between {lowest} and {highest}.": "গেজে পানি {lowest} থেকে {highest}-এর মধ্যে উঠলে ডোবে।",
  "site/src/views/evidence.Say.disputed: These memories can't all be right, so the plan uses the most cautious one: {lowest}.": "এই স্মৃতিগুলো একসঙ্গে ঠিক হতে পারে না, তাই সবচেয়ে সাবধানী হিসাবটি ধরা হয়েছে: {lowest}।",
  "site/src/views/evidence.Say.hint: Each bar has the gauge levels that fit one memory. The plan uses the solid line.": "প্রতিটি দাগ দেখায়, গেজের কোন উচ্চতাগুলো একটি স্মৃতির সঙ্গে মেলে। পরিকল্পনায় খাড়া রেখাটি ধরা হয়।",
  "site/src/views/evidence.Say.no_memory: No memories yet, so it could go under at any level.": "এখনও কোনো স্মৃতি নেই, তাই যেকোনো উচ্চতায় ডুবতে পারে।",
  "site/src/views/evidence.Say.title: What your memories say": "আপনার স্মৃতি যা বলছে",
  "site/src/views/example.Say.entered: This advice follows the forecast that you entered for {when}.": "এই পরামর্শ আপনার লেখা {when}-এর পূর্বাভাস অনুযায়ী।",
  "site/src/views/example.Say.erase: Erase": "মুছুন",
  "site/src/views/example.Say.erase_title: Erase your memories, helpers and tasks?": "আপনার স্মৃতি, সাহায্যকারী ও কাজের তালিকা মুছবেন?",
  "site/src/views/example.Say.example_family: This is an example family. Tell the page how high past floods came at your home, and it says what a forecast means for you.": "এটি একটি নমুনা পরিবার। আগের বন্যায় আপনার বাড়িতে কতটা পানি উঠেছিল বলুন, তাহলে জানবেন পূর্বাভাসে আপনার কী হবে।",
  "site/src/views/example.Say.example_forecast: The forecast is still an example. Enter a real one before you rely on this advice.": "পূর্বাভাসটি এখনও নমুনা। এই পরামর্শে ভরসা করার আগে আসল পূর্বাভাস লিখুন।",
  "site/src/views/example.Say.example_levels: Example levels": "নমুনা উচ্চতা",
  "site/src/views/example.Say.example_with_order: The forecast's levels are only an example. The order to leave still stands.": "পূর্বাভাসের উচ্চতাগুলো শুধু নমুনা। সরে যাওয়ার নির্দেশ বহাল আছে।",
  "site/src/views/example.Say.go_back: Go back to the real forecast": "আসল পূর্বাভাসে ফিরুন",
  "site/src/views/example.Say.show_example: Erase my answers and show the example": "আমার উত্তর মুছে নমুনা দেখান",
  "site/src/views/example.Say.start_own: Start with your own home": "নিজের বাড়ি দিয়ে শুরু করুন",
  "site/src/views/example.Say.trial: You're trying out other levels, so don't act on this advice.": "আপনি অন্য উচ্চতা দিয়ে পরীক্ষা করছেন, তাই এই পরামর্শ ধরে কাজ করবেন না।",
  "site/src/views/example.Say.trial_levels: Trial levels": "পরীক্ষামূলক উচ্চতা",
  "site/src/views/example.Say.trial_with_order: These levels are a trial, and not the real forecast. The order to leave still stands.": "এই উচ্চতাগুলো পরীক্ষামূলক, আসল পূর্বাভাস নয়। সরে যাওয়ার নির্দেশ বহাল আছে।",
  "site/src/views/example.Say.unreadable: What was saved on this device couldn't be read.": "এই যন্ত্রে রাখা তথ্য পড়া যায়নি।",
  "site/src/views/family_screen.Say.add_chore: Add a task": "কাজ যোগ করুন",
  "site/src/views/family_screen.Say.add_helper: Add": "যোগ করুন",
  "site/src/views/family_screen.Say.change: Change": "বদলান",
  "site/src/views/family_screen.Say.change_chore: Change: {name}": "বদলান: {name}",
  "site/src/views/family_screen.Say.chore_goes_with_us: Goes with us: {name}": "আমাদের সঙ্গে যাবে: {name}",
  "site/src/views/family_screen.Say.chores: What has to be moved": "যা সরাতে হবে",
  "site/src/views/family_screen.Say.chores_hint: Drag what matters most to the top. When two tasks compete for time, the lower one is given up. A person never is.": "সবচেয়ে জরুরিটি টেনে ওপরে রাখুন। দুটি কাজের সময় না কুলালে নিচেরটি বাদ যায়। মানুষ কখনও বাদ যান না।",
  "site/src/views/family_screen.Say.goes_with_us: Goes with us": "আমাদের সঙ্গে যাবে",
  "site/src/views/family_screen.Say.helper_name: Helper's name": "সাহায্যকারীর নাম",
  "site/src/views/family_screen.Say.helpers: Who can help": "কারা সাহায্য করতে পারবেন",
  "site/src/views/family_screen.Say.name_taken: Someone has that name already.": "এই নামে একজন আগেই আছেন।",
  "site/src/views/family_screen.Say.no_chores: There are no tasks yet.": "এখনও কোনো কাজ নেই।",
  "site/src/views/family_screen.Say.no_helpers: Add everyone who can carry, lead or lift.": "যাঁরা বইতে, তুলতে বা পশু নিতে পারেন, সবাইকে যোগ করুন।",
  "site/src/views/family_screen.Say.remove_helper: Remove {name}": "বাদ দিন: {name}",
  "site/src/views/family_screen.Say.shelter: The shelter": "আশ্রয়কেন্দ্র",
  "site/src/views/family_screen.Say.summary: {route} · {duration} · {hands, plural, one {# helper} other {# helpers}}": "{route} · {duration} · {hands, plural, one {# জন} other {# জন}}",
  "site/src/views/family_screen.Say.usual: Or start from a usual one": "অথবা চেনা একটি কাজ বেছে নিন",
  "site/src/views/family_screen.Say.walk: Minutes to walk there, at the slowest person's pace": "যিনি সবচেয়ে ধীরে হাঁটেন, তাঁর যেতে কত মিনিট লাগে",
  "site/src/views/forecast_form.Say.enter_new: Enter a new forecast": "নতুন পূর্বাভাস লিখুন",
  "site/src/views/forecast_form.Say.examples: Or try an example": "অথবা একটি নমুনা দেখুন",
  "site/src/views/forecast_form.Say.level_after: {days, plural, =0 {Level then} one {After # day} other {After # days}}": "{days, plural, =0 {তখনকার উচ্চতা} one {# দিন পরে} other {# দিন পরে}}",
  "site/src/views/forecast_form.Say.measured_at: Measured at": "মাপার সময়",
  "site/src/views/forecast_form.Say.new_hint: Give the gauge's level in meters, from the radio or a text message.": "রেডিও বা মেসেজে পাওয়া গেজের উচ্চতা মিটারে লিখুন।",
  "site/src/views/forecast_form.Say.new_title: New forecast": "নতুন পূর্বাভাস",
  "site/src/views/forecast_form.Say.not_yet: That time hasn't come yet. Give the time when the river was measured.": "ওই সময় এখনও আসেনি। নদীর পানি যখন মাপা হয়েছিল, সেই সময় দিন।",
  "site/src/views/forecast_form.Say.scenario: {scenario, select, ordinary {Ordinary rains} rising {Rising river} big {Big flood} other {Worse than 2019}}": "{scenario, select, ordinary {সাধারণ বর্ষা} rising {নদী বাড়ছে} big {বড় বন্যা} other {২০১৯-এর চেয়েও বড়}}",
  "site/src/views/forecast_form.Say.too_old: That forecast has run out already. Give a newer one.": "ওই পূর্বাভাসের মেয়াদ আগেই শেষ। নতুন একটি দিন।",
  "site/src/views/forecast_form.Say.use_it: Use this forecast": "এই পূর্বাভাস নিন",
  "site/src/views/forecast_screen.Say.at_gauge: At the gauge": "নদীর গেজে",
  "site/src/views/forecast_screen.Say.at_home: At your home": "আপনার বাড়িতে",
  "site/src/views/forecast_screen.Say.at_latest: Perhaps not until {when}": "দেরি হলে {when}",
  "site/src/views/forecast_screen.Say.could_flood: Could go under from": "ডোবা শুরু হতে পারে",
  "site/src/views/forecast_screen.Say.drained: It may have been under water. Check that it has drained.": "এটি হয়তো ডুবেছিল। পানি নেমেছে কি না দেখে নিন।",
  "site/src/views/forecast_screen.Say.gauge_name: Jamuna at Bahadurabad, in meters": "যমুনা, বাহাদুরাবাদ (মিটারে)",
  "site/src/views/forecast_screen.Say.may_stay_dry: Or it may stay dry": "না-ও ডুবতে পারে",
  "site/src/views/forecast_screen.Say.maybe_under: May be under water now": "এখন ডুবে থাকতে পারে",
  "site/src/views/forecast_screen.Say.no_memory: No memories yet": "এখনও কোনো স্মৃতি নেই",
  "site/src/views/forecast_screen.Say.stays_dry: Should stay dry": "শুকনো থাকার কথা",
  "site/src/views/forecast_screen.Say.unknown: Needs a new forecast": "নতুন পূর্বাভাস দরকার",
  "site/src/views/handout.Say.along: Take with you: {name}": "সঙ্গে নিন: {name}",
  "site/src/views/handout.Say.copied: Copied. Paste it into a message.": "কপি হয়েছে। মেসেজে পেস্ট করুন।",
  "site/src/views/handout.Say.copy_plan: Copy as a message": "মেসেজের জন্য কপি করুন",
  "site/src/views/handout.Say.done: Done: {name}": "হয়েছে: {name}",
  "site/src/views/handout.Say.hint: Phones run flat in a flood. Send the plan as a text message, or put it on paper.": "বন্যায় ফোনের চার্জ ফুরিয়ে যায়। পরিকল্পনাটি মেসেজে পাঠান, অথবা কাগজে রাখুন।",
  "site/src/views/handout.Say.leave_by: Everyone leaves by {when}.": "সবাই {when}-এর মধ্যে রওনা দেবেন।",
  "site/src/views/handout.Say.left_out: No safe time: {name}": "নিরাপদ সময় নেই: {name}",
  "site/src/views/handout.Say.made_at: Flood plan, made at {when}": "বন্যার পরিকল্পনা, তৈরির সময় {when}",
  "site/src/views/handout.Say.not_copied: This browser wouldn't copy it.": "এই ব্রাউজারে কপি করা গেল না।",
  "site/src/views/handout.Say.obey_order: If there's an official order, leave at once.": "সরকারি নির্দেশ এলে সঙ্গে সঙ্গে রওনা দিন।",
  "site/src/views/handout.Say.only_example: This is only an example. Don't act on it.": "এটি শুধু নমুনা। এটি ধরে কাজ করবেন না।",
  "site/src/views/handout.Say.print: Print": "ছাপুন",
  "site/src/views/handout.Say.title: Tell the others": "অন্যদের জানান",
  "site/src/views/memories_screen.Say.answers: {count, plural, =0 {no answers} one {# answer} other {# answers}}": "{count, plural, =0 {উত্তর নেই} one {#টি উত্তর} other {#টি উত্তর}}",
  "site/src/views/memories_screen.Say.floods: Past floods": "আগের বন্যা",
  "site/src/views/memories_screen.Say.hint: Pick a flood that someone remembers, and say how deep it was at its worst, on a grown person. Skip whatever you aren't sure of.": "কারও মনে আছে এমন একটি বন্যা বেছে নিন। বলুন, সবচেয়ে বেশি পানির সময় একজন বড় মানুষের কোন পর্যন্ত পানি ছিল। নিশ্চিত না হলে বাদ দিন।",
  "site/src/views/memories_screen.Say.mark: {mark, select, dry {Stayed dry} ankle {Ankle} knee {Knee} waist {Waist} chest {Chest} other {Over head}}": "{mark, select, dry {শুকনো ছিল} ankle {গোড়ালি} knee {হাঁটু} waist {কোমর} chest {বুক} other {মাথার ওপরে}}",
  "site/src/views/memories_screen.Say.peak: In {year}, the gauge peaked at {level}.": "{year} সালে গেজে পানি সর্বোচ্চ {level} উঠেছিল।",
  "site/src/views/memories_screen.Say.title: How high did the water come?": "পানি কতটা উঠেছিল?",
  "site/src/views/memories_screen.Say.unsure: Not sure": "মনে নেই",
  "site/src/views/notes.Say.before_leaving: Finish before you leave.": "রওনার আগে শেষ করুন।",
  "site/src/views/notes.Say.before_water: Finish before the {place, select, field {field} path {path} yard {yard} other {floor}} could go under, at {when}.": "{place, select, field {জমি} path {পথ} yard {উঠান} other {মেঝে}} {when} থেকে ডুবতে পারে, তার আগেই শেষ করুন।",
  "site/src/views/notes.Say.cut_off: The field could go under before you reach the shelter, so this can't go with you.": "আপনারা আশ্রয়কেন্দ্রে পৌঁছানোর আগেই জমি ডুবতে পারে, তাই এটি সঙ্গে নেওয়া যাবে না।",
  "site/src/views/notes.Say.field_floods: The field could go under from {when}.": "জমি {when} থেকে ডুবতে পারে।",
  "site/src/views/notes.Say.in_the_dark: Some or all of this trip is in the dark. Take a light.": "এই যাত্রার কিছুটা বা পুরোটা অন্ধকারে পড়বে। সঙ্গে বাতি নিন।",
  "site/src/views/notes.Say.lost_to_daylight: Keeping to daylight leaves no time for it.": "দিনের আলোয় চললে এটির সময় থাকে না।",
  "site/src/views/notes.Say.no_memory: Nothing is remembered of the field, so there's no safe time to go there.": "জমির কোনো স্মৃতি নেই, তাই সেখানে যাওয়ার নিরাপদ সময় বলা যাচ্ছে না।",
  "site/src/views/notes.Say.no_spare_hour: The field could go under less than an hour after you reach the shelter, so this can't go with you.": "আপনারা আশ্রয়কেন্দ্রে পৌঁছানোর এক ঘণ্টার মধ্যেই জমি ডুবতে পারে, তাই এটি সঙ্গে নেওয়া যাবে না।",
  "site/src/views/notes.Say.no_time: It takes {duration}, and no time was found for that before {when}.": "এতে {duration} লাগে। {when}-এর আগে সেই সময় পাওয়া যায়নি।",
  "site/src/views/notes.Say.only_in_dark: It fits only in the dark.": "এটি শুধু অন্ধকারে করার সময় আছে।",
  "site/src/views/notes.Say.short_trip: This trip is shorter than the {walk} walk there and back.": "হেঁটে যাওয়া-আসায় {walk} লাগে, এই যাত্রার জন্য তার চেয়ে কম সময় ধরা হয়েছে।",
  "site/src/views/notes.Say.too_few: {hands, plural, one {It needs a helper, and you have none.} other {It needs # helpers, and you have fewer.}}": "{hands, plural, one {এতে # জন লাগে, আপনার তত লোক নেই।} other {এতে # জন লাগে, আপনার তত লোক নেই।}}",
  "site/src/views/notes.Say.too_late: Its route may be under water already. Don't go.": "এর পথ হয়তো এর মধ্যেই ডুবে গেছে। যাবেন না।",
  "site/src/views/notes.Say.yard_floods: The yard could go under from {when}. Put this up high, or take it along.": "উঠান {when} থেকে ডুবতে পারে। এটি উঁচুতে তুলে রাখুন, অথবা সঙ্গে নিন।",
  "site/src/views/plan_screen.Say.all_fit: There's time for every waiting task that the water could reach.": "পানিতে পড়তে পারে এমন বাকি সব কাজের সময় আছে।",
  "site/src/views/plan_screen.Say.along: Take with you": "সঙ্গে নিন",
  "site/src/views/plan_screen.Say.can_wait: Out of the water's reach": "পানির নাগালের বাইরে",
  "site/src/views/plan_screen.Say.done: Done": "হয়েছে",
  "site/src/views/plan_screen.Say.everyone_leaves: Everyone leaves for the shelter by {when}": "সবাই {when}-এর মধ্যে আশ্রয়কেন্দ্রে রওনা দেবেন",
  "site/src/views/plan_screen.Say.hint: Whatever is cut off soonest goes first. Press Start as you begin a task, so that the plan knows who is busy.": "যার পথ আগে ডুববে, সেটি আগে। কাজ ধরার সময় ‘শুরু’ চাপুন, যাতে বোঝা যায় কে ব্যস্ত।",
  "site/src/views/plan_screen.Say.left_out: No safe time for these": "এগুলোর নিরাপদ সময় নেই",
  "site/src/views/plan_screen.Say.no_plan: There's no plan to follow. Go by the advice above.": "এখন কোনো পরিকল্পনা নেই। ওপরের পরামর্শ মেনে চলুন।",
  "site/src/views/plan_screen.Say.nothing: There's nothing to start now.": "এখন শুরু করার মতো কিছু নেই।",
  "site/src/views/plan_screen.Say.people: People to take with you": "এঁদের ফেলে যাবেন না",
  "site/src/views/plan_screen.Say.title: What to move first": "আগে কী সরাবেন",
  "site/src/views/plan_screen.Say.under_way: Under way": "চলছে",
  "site/src/views/preview.Say.at_peak: At its highest, {when}": "সর্বোচ্চ পানি, {when}",
  "site/src/views/preview.Say.dry: dry": "শুকনো",
  "site/src/views/preview.Say.gauge: Gauge": "গেজ",
  "site/src/views/preview.Say.pause: Pause": "থামান",
  "site/src/views/preview.Say.play: Watch the water rise": "পানি বাড়া দেখুন",
  "site/src/views/preview.Say.scene: Your field, path, yard and house, with the water at {when}": "আপনার জমি, পথ, উঠান ও ঘরে {when}-এর পানি",
  "site/src/views/preview.Say.time: Time": "সময়",
  "site/src/views/preview.Say.unknown: unknown": "অজানা",
  "site/src/views/preview.Say.up_to: up to {depth} cm": "{depth, number} সেমি পর্যন্ত",
  "site/src/views/river_chart.Say.danger: Danger level": "বিপৎসীমা",
  "site/src/views/river_chart.Say.hint: Drag a point to see what a higher or lower river would mean.": "নদী আরও বাড়লে বা কমলে কী হবে, দেখতে একটি বিন্দু টানুন।",
  "site/src/views/river_chart.Say.label: The forecast river level, and the level at which each place could go under": "পূর্বাভাসে নদীর উচ্চতা, আর কোন উচ্চতায় কোন জায়গা ডুবতে পারে",
  "site/src/views/steps.Say.chore_done: Done: {name}": "হয়েছে: {name}",
  "site/src/views/steps.Say.done: Done": "হয়েছে",
  "site/src/views/steps.Say.span: {from} to {to}": "{from} থেকে {to}",
  "site/src/views/steps.Say.start: Start": "শুরু",
  "site/src/views/steps.Say.start_chore: Start: {name}": "শুরু: {name}",
  "site/src/views/steps.Say.stop: Stop": "থামান",
  "site/src/views/steps.Say.stop_chore: Stop: {name}": "থামান: {name}",
  "site/src/views/steps.Say.under_way: Under way since {since}": "{since} থেকে চলছে",
  "site/src/views/steps.Say.undo: Not done": "হয়নি",
  "site/src/views/steps.Say.undo_chore: Not done: {name}": "হয়নি: {name}",
  "site/src/views/timeline.Say.leave: Leave by {when}": "{when}-এর মধ্যে রওনা",
  "site/src/views/timeline.Say.title: Who does what": "কে কী করবেন",
  "site/src/words.Say.bedding: Lift the bedding to the loft": "বিছানাপত্র মাচায় তোলা",
  "site/src/words.Say.can_be_dark: Can be done in the dark": "অন্ধকারেও করা যাবে",
  "site/src/words.Say.cattle: Lead the cattle to the embankment": "গরু বাঁধে নেওয়া",
  "site/src/words.Say.chore_can_be_dark: Can be done in the dark: {name}": "অন্ধকারেও করা যাবে: {name}",
  "site/src/words.Say.elder: Take Grandmother to the shelter": "দাদিকে আশ্রয়কেন্দ্রে নেওয়া",
  "site/src/words.Say.example_helpers: Rahima, Karim, Sumon": "রহিমা, করিম, সুমন",
  "site/src/words.Say.goats: Move the goats and hens": "ছাগল ও মুরগি সরানো",
  "site/src/words.Say.hours: {count, number} h": "{count, number} ঘণ্টা",
  "site/src/words.Say.hours_and_minutes: {hours, number} h {minutes, number} min": "{hours, number} ঘণ্টা {minutes, number} মিনিট",
  "site/src/words.Say.me: Me": "আমি",
  "site/src/words.Say.meters: {number} m": "{number} মি",
  "site/src/words.Say.minutes: {count, number} min": "{count, number} মিনিট",
  "site/src/words.Say.papers: Bag the land papers and medicine": "জমির দলিল ও ওষুধ পলিথিনে ভরা",
  "site/src/words.Say.place: {place, select, field {Low field} path {Path} yard {Yard} other {Floor}}": "{place, select, field {নিচু জমি} path {পথ} yard {উঠান} other {মেঝে}}",
  "site/src/words.Say.pump: Bring in the water pump": "সেচের পাম্প তুলে আনা",
  "site/src/words.Say.route: {route, select, house_to_shelter {House to shelter} yard_to_shelter {Yard to shelter} field_to_shelter {Field to shelter} field_to_yard {Field to yard} in_yard {In the yard} other {In the house}}": "{route, select, house_to_shelter {ঘর থেকে আশ্রয়ে} yard_to_shelter {উঠান থেকে আশ্রয়ে} field_to_shelter {জমি থেকে আশ্রয়ে} field_to_yard {জমি থেকে উঠানে} in_yard {উঠানে} other {ঘরের ভেতরে}}",
  "site/src/words.Say.seed: Carry the seed rice out": "বীজধান সরানো",
  "site/src/words.Say.stay_there: Tell them to stay at the shelter, and not to come back.": "তাঁদের আশ্রয়কেন্দ্রেই থাকতে বলুন, ফিরে আসতে মানা করুন।",
  "site/src/words.Say.stop_by: This won't end in time. They have to be on safe ground by {when}.": "এটি সময়মতো শেষ হবে না। তাঁদের {when}-এর মধ্যে নিরাপদ জায়গায় পৌঁছাতে হবে।",
  "site/src/words.Say.stop_now: Tell them to stop, and to get to safe ground now.": "তাঁদের এখনই কাজ থামিয়ে নিরাপদ জায়গায় যেতে বলুন।",
  "site/src/words.Say.straw: Raise the straw stack": "খড়ের গাদা উঁচু করা",
  "site/src/words.Say.when: {time} {day}": "{day} {time}",
  "site/src/words.Say.when_back: Press Done or Stop under Plan only when they're back.": "তাঁরা ফিরে এলে তবেই ‘পরিকল্পনা’ পাতায় ‘হয়েছে’ বা ‘থামান’ চাপুন।",
  "text: (what you haven't saved will be lost)": "(যা রাখা হয়নি তা হারিয়ে যাবে)",
  "text: Cancel": "বাতিল",
  "text: Choose one of the options.": "একটি বেছে নিন।",
  "text: Dismiss": "বন্ধ করুন",
  "text: Done": "হয়েছে",
  "text: Enter the year in full.": "পুরো সালটি লিখুন।",
  "text: Give a level from 12 to 24 meters.": "১২ থেকে ২৪ মিটারের মধ্যে উচ্চতা দিন।",
  "text: Give a number from 1 to 4.": "১ থেকে ৪-এর মধ্যে একটি সংখ্যা দিন।",
  "text: Give a number from 5 to 360.": "৫ থেকে ৩৬০-এর মধ্যে একটি সংখ্যা দিন।",
  "text: Give a number from 5 to 720.": "৫ থেকে ৭২০-এর মধ্যে একটি সংখ্যা দিন।",
  "text: Notifications": "বার্তা",
  "text: OK": "ঠিক আছে",
  "text: Part of it may have been done, so please check.": "কিছুটা হয়ে থাকতে পারে, দেখে নিন।",
  "text: Reload": "আবার খুলুন",
  "text: Some of what you typed was missed while the form was busy. Please check the form before you send it.": "ফর্ম ব্যস্ত থাকায় কিছু লেখা বাদ পড়েছে। পাঠানোর আগে দেখে নিন।",
  "text: Something went wrong.": "কিছু একটা ভুল হয়েছে।",
  "text: That could be two numbers. Write {whole} or {decimal}.": "এটি দুই রকম সংখ্যা হতে পারে। {whole} অথবা {decimal} লিখুন।",
  "text: That wasn't saved, because this has changed since you opened it. Please check it and try again.": "খোলার পরে এটি বদলে গেছে, তাই রাখা হয়নি। দেখে নিয়ে আবার চেষ্টা করুন।",
  "text: The form was busy, so it didn't take what you typed: “{text}”": "ফর্ম ব্যস্ত থাকায় আপনার লেখা নেওয়া হয়নি: “{text}”",
  "text: The form was busy, so your last press didn't count.": "ফর্ম ব্যস্ত থাকায় আপনার শেষ চাপটি কাজ করেনি।",
  "text: This browser is too old for this page, so parts of it may not work.": "এই ব্রাউজার অনেক পুরোনো, তাই কিছু অংশ কাজ না-ও করতে পারে।",
  "text: This is required.": "এটি দিতে হবে।",
  "text: This isn't valid.": "এটি ঠিক নয়।",
  "text: This may or may not have been saved. Please check.": "এটি রাখা হয়েছে কি না নিশ্চিত নয়। দেখে নিন।",
  "text: This page changed before you could answer “{text}”": "আপনি উত্তর দেওয়ার আগেই পাতাটি বদলে গেছে: “{text}”",
  "text: This page did not load fully.": "পাতাটি পুরো খোলেনি।",
  "text: This page has changed, and your text may not have been saved. You had typed: “{text}”": "পাতাটি বদলে গেছে, আপনার লেখা হয়তো রাখা হয়নি। আপনি লিখেছিলেন: “{text}”",
  "text: You typed {typed}, which this field would take for {value}.": "আপনি লিখেছেন {typed}, যা এখানে {value} ধরা হবে।",
  "text: Your changes couldn't be saved on this device.": "আপনার পরিবর্তন এই যন্ত্রে রাখা যায়নি।"
}
