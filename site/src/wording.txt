at /
The Pilbara, Western Australia Tired at Four Two curves meet on the first night shift.
Guess where they leave you lowest, then drag your sleep around the roster and watch the dip move.
A simplified illustration.
It can’t tell anyone whether to work or drive.
Say you drive a haul truck, two hours’ flight north of Perth.
On # and # you work days, six to six.
Then comes the changeover: # hours off, and back in the cab on # evening for the first of three nights.
A whole day off sounds generous.
Yet fly-in crews often find that first night the hardest part of the swing.
Two curves go a long way toward explaining why.
The first curve counts the hours
From the moment you wake, the need for sleep starts to build.
This is sleep pressure.
Here it climbs whether you’re hauling ore, riding the bus or lying on the couch, and only sleep brings it down.
The roster starts a new day at midnight.
The pressure doesn’t.
Push bedtime into the small hours and watch it carry straight on.
Sleep pressure On a made-up scale from # to #
Sleep pressure rises until bedtime, and falls during sleep
#
Free time
Sleep
Hours awake before bed
Hours awake before bed:
Up at # and in bed at # after # hours awake, the pressure has reached #
The second keeps its own time
Your body rhythm rises and falls once a day, however long you’ve been up.
It lifts you through the late afternoon, and sinks to its lowest at around four in the morning.
A roster can flip by twelve hours in a day.
The clock behind this rhythm follows at a crawl.
Try sleeping by day, as you would on nights, and see how far it gets.
Body rhythm
The body rhythm falls through the night, and rises by day
Days of sleeping by day
Days of sleeping by day:
While you sleep at night, the low stays at # and you sleep through it.
Where’s your lowest point?
It’s #
Habit wakes you at six, and you fill the day with laundry, the gym and a call home.
The bus leaves at half past five.
You won’t see your bed again until half past seven tomorrow morning.
High pressure drags you down, and so does a low rhythm.
When are they worst together?
# into # Sleep pressureBody rhythm
Pressure climbs all day and night, while the rhythm rises and falls
Your guess:
Your guess: #
Work
Drag the marker to your guess.
Combine the curves
Combine the curves, and the whole roster opens here for you to rearrange.
What two curves can’t tell you
This is a sketch of an idea, and in several ways it’s kinder than a real swing.
Drawn sleep is perfect sleep.
Here you drop off at once, at any hour.
In a donga at noon, real sleep is often short and broken.
Waking takes time.
The curve leaves out the grogginess after a nap, and the debt that piles up over weeks.
Real clocks follow light.
This one just follows sleep.
Sunrise on the bus can hold a real one back, and some barely shift at all.
It isn’t you.
It knows nothing of heat, workload, caffeine, alcohol, medicines, age or sleep disorders.
Nothing on this page can tell you whether to work or drive.
If you feel drowsy, believe that over any curve: stop, tell someone, and follow your site’s fatigue procedure.
How the curves are worked out
The idea is Alexander Borbély’s two-process model of sleep.
The week is followed a minute at a time, and each minute is exactly one of sleep, work, travel or free time.
Travel counts as awake, so there’s no dozing on the plane.
Pressure rises toward # with a time constant of # hours, and falls toward # with one of # hours.
The rhythm is a smooth daily wave whose low starts at #
Sleeping late pulls it later and sleeping early pulls it earlier, by at most eight minutes for each hour asleep.
The combined curve is ¾ ×
# − pressure
+ ¼ × rhythm.
Those weights and the clock’s pace were chosen for this illustration, and weren’t measured on anyone.
The lowest waking hour is the unbroken # minutes awake over which that curve has its lowest average.
Body rhythm On day shifts
Bedtime has moved by #
After # day, the low has moved by # to #
After # days, the low has moved by # to #
# into # Sleep pressureBody rhythmCombined
The lowest waking hour is #
Your guess, # is # before it.
That’s the answer for this simplified model.
Your own low may come at another time.
Guess again
Four o’clock gets the blame, and the rhythm does bottom out about then.
But it turns around slowly, and the pressure is still climbing, so the combined curve sinks a little further.
By the end of its lowest hour you’ve been awake for # and you’re still in the cab.
Now move the sleep
Here’s the whole swing.
Your roster fixes the shifts and buses, and the rest is yours.
Drag a sleep to move it, or pull its ends to change bedtime and the alarm.
Press any free time to add a nap.
The flight home moves too.
Try
Nap before the first night
Stay up, then sleep in
Sleep longer by day
Sleep, then fly
Can you lift the first night’s dip? And if you do, where does the lowest hour go?
CombinedThe sample planSleep pressureBody rhythm
Undo
Redo
Back to the sample
The week’s curves, lowest #
Lowest waking hour
Day shift
Night shift #
Bus
Start of # sleep:
# sleep:
End of # sleep:
Flight home:
Add a nap, #
Combined # less tired0: more tired
Drag a sleep or the flight, or choose one and use the arrow keys.
Enter goes from a sleep to its buttons.
The strip above scrolls the week.
Lowest waking hour of the week
Curve at # as in the sample
Awake # by the end
The first night’s dip
The drive home
Slept # in the last # hours
A simplified illustration on a made-up scale.
There’s no pass mark: a higher curve is no reason to work or drive.
The dip moves, but it doesn’t leave
Stack your nights one above another, and you can watch the clock trail after the roster.
In the sample plan the lowest hour slides out of the shift, across the bus ride and into breakfast.
By the time the clock has got going, you’re on the plane.
Your plan, night by night SleepWorkTravelFree time
Lowest waking hour in the rowThe body clock’s low
The roster moved by #
As the last night shift starts, the body clock has moved # later.
Night of Lowest waking hour Curve Sleep Work Travel Free time
Each row runs from # to # and every minute in it is counted once.
The times come from a simplified model, and aren’t a forecast for you.
Your guess, # is right in it.
Your guess, # is # after it.
A nap lets out some pressure.
Drag it into the morning, when there’s less to let out.
Start of # nap:
# nap:
End of # nap:
Lowest waking hour: #
Curve at # above the sample
Late sleep pulls the body clock later.
Does the dip go away, or just catch the bus?
Curve at # below the sample
Pressure that’s left when you wake is carried into the next night.
A sleep at camp lets out pressure before the trip.
Waiting up only adds hours awake.
As the last night shift starts, the body clock hasn’t moved.
The trip home
Flight earlier
Flight #
Flight later
Then an hour’s drive, home at #
# nap, #
Bed earlier
Bed #
Bed later
Up earlier
Up #
Up later
Remove
Copy to next day
A copy would run past the timeline’s end.
A copy would overlap a shift or its bus.
A copy would overlap the trip home.
# sleep, #
# No whole hour awake #
Your roster
Original roster
Day shifts
Day shifts:
Night shifts
Night shifts:
Day shift starts
Day shift starts:
A new number of shifts, or a new start, replaces your plan with that roster’s sample.
Bus, each way
Bus, each way:
Drive home
Drive home:
These keep your changes, where there’s room.
The swing’s curves, lowest #
The strip above scrolls the swing.
Lowest waking hour of the swing
The swing is followed a minute at a time, and each minute is exactly one of sleep, work, travel or free time.
Then a drive of # home at #
Does the dip go away, or just move?
Stack your nights one above another, and you can see how far the clock follows your roster.
In the original roster’s sample, the lowest hour slides out of the shift, across the bus ride and into breakfast.
On yours it may fall somewhere else.
# of sleep was lost.
As the last night shift starts, the body clock has moved # earlier.
