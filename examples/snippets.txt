# Sample snippets. README.md explains the marks.

=== thx Thank someone for getting in touch
Dear {name:title},

Thank you for your {contact=e-mail|letter|call} about {subject}. {next step?}

If you write again, {name:title}, please quote "{subject:upper}".

Kind regards,
{sender=The front office}

=== ord An order, by number and date
order {number} of {date}

=== delay Apologize for a delay
{item:capital} is running late, and we're sorry. We now expect {item} by {day=Friday}.

=== mtg Offer a meeting
Could we meet on {day=Monday|Tuesday|Wednesday|Thursday|Friday} at {time=10:00}?

=== addr The office's address
12 Harbour Road, Eastwick
