# Sample snippets. README.md explains the marks.

# Greetings

=== thx Thank someone for getting in touch
Dear {name:title},

Thank you for your {contact=e-mail|letter|call} about {subject}. {next step?}

If you write again, {name:title}, please quote "{subject:upper}".

Kind regards,
{sender=The front office}

# Orders

=== ord An order, by number and date
order {number} of {date}

=== dly Apologize for a delay
{item:capital} is running late, and we're sorry. We now expect {item} by {day=Friday}.

=== flt Put a faulty order right
We're sorry about order {number}{#if date} of {#end}{date?}. We can offer a {remedy=refund|credit|swap}.
{#if remedy=refund|credit}
# The bank needs five working days, so don't promise it sooner.
You'll have {sum} back within a week.
{#else}
The replacement ships on {day=Friday}.
{#end}
Thank you for your patience.

# Visiting us

=== mtg Offer a meeting
Could we meet on {day=Monday|Tuesday|Wednesday|Thursday|Friday} at {time=10:00}?

=== addr The office's address
12 Harbour Road, Eastwick
