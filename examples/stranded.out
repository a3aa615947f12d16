5 messages, oldest first. A ? marks what is uncertain.

[1] 2026-03-02 09:15 ?  Hotel Isartor <empfang@isartor.example>
    ? the time zone isn't known: "Mon, Mar 2, 2026 at 9:15 AM"
    | Your room for 3 March is confirmed.

[2] 2026-03-03 18:02 +01:00  Air Azur <info@azur.example>
    Subject: Vol AZ1422 annulé
    | Your flight is cancelled. We have rebooked you on AZ1822:
    |
    | From: Paris (CDG)
    | To: Munich (MUC)
    | Date: 3 March 2026 21:45

[3] 2026-03-03 14:10 ?  Ann Lee <ann@lee.example> ?
    ? the time zone isn't known: "03.03.2026 um 14:10"
    ? the address comes from another message with the same name
    | I'll be late, see below. The old booking just said
    | From: 15:00, so I hope that's fine.

[4] 2026-03-03 23:55 ?  Hotel Isartor <empfang@isartor.example>
    ? the time zone isn't known: "Dienstag, 3. März 2026 23:55"
    To: Ann Lee <ann@lee.example>
    Subject: AW: Late arrival
    | We could only hold the room until 23:00, and are now full.

[5] 2026-03-04 00:40 +01:00  Ann Lee <ann@lee.example>
    To: Night desk <night@agency.example>
    Subject: Fwd: Stranded in Munich
    | The hotel has let my room go. Can you find me a bed tonight?

Removed: 17 lines of text and 15 blank lines.

Signature or footer of Ann Lee <ann@lee.example> ? (lines 8-10, 30-32)
    | Kind regards,
    | Ann Lee
    | +44 20 7946 0000

Separators (lines 12, 34)
    | ---------- Forwarded message ---------
    | Début du message transféré :

Signature or footer of Hotel Isartor <empfang@isartor.example> (lines 20-21, 23-24, 50-51, 53-55)
    | Mit freundlichen Grüßen
    | Hotel Isartor
    | Diese E-Mail enthält vertrauliche Informationen. Wenn Sie nicht der
    | richtige Adressat sind, informieren Sie bitte den Absender.
    | Diese E-Mail enthält vertrauliche Informationen. Wenn Sie
    | nicht der richtige Adressat sind, informieren Sie bitte den
    | Absender.
