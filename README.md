# Lobby intercom for short stays

A relay that rings whoever is staying in an apartment today and, on their approval, opens only the
doors along the visitor's way.
