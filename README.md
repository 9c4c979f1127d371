# Domain Alias and Quota Manager

An HTTP service where resellers and domain administrators manage mailboxes, aliases and forwarding
under nested quotas. It stores the configuration, and carries no mail.
