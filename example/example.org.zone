; The foundation's zone
$ORIGIN example.org.
$TTL 1h
@           IN SOA   ns1 hostmaster (
                     2027010801 ; serial
                     2h 15m 2w 5m )
            IN NS    ns1
            IN NS    ns.proj ; lent to us by the project
ns1         IN A     192.0.2.1

; The project's site and mail
proj        IN A     192.0.2.10
            IN MX    10 mail ; the foundation's relay
ns.proj     IN TXT   "ask #infra; not the board"
            IN A     192.0.2.53

; A different project
myproj      IN CNAME www.proj
mail        IN A     192.0.2.25

$TTL 5m
www.proj    IN CNAME proj

$ORIGIN ci.proj.example.org. ; the build farm
runner      IN AAAA  2001:db8::7
_https._tcp IN SRV   ( 0 5 443 ; priority, weight and port
                       runner )

$ORIGIN example.org.
www         IN A     192.0.2.80
wiki        IN CNAME www
