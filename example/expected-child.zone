$ORIGIN proj.example.org.
$TTL 3600
@	3600	IN	SOA	ns hostmaster.example.org. 2027010801 2h 15m 2w 5m
@	3600	IN	NS	ns
@	3600	IN	NS	ns2
ns2	3600	IN	A	198.51.100.53

; The project's site and mail
@           IN A     192.0.2.10
            IN MX    10 mail.example.org. ; the foundation's relay
ns          IN TXT   "ask #infra; not the board"
            IN A     192.0.2.53

$TTL 300
www         IN CNAME @

; the build farm
runner.ci   IN AAAA  2001:db8::7
_https._tcp.ci IN SRV   ( 0 5 443 ; priority, weight and port
                       runner.ci )
